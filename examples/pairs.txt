# pairs of samples
10 20
90 70
-4 8
