# Removes a baseline from each pair of samples, and takes their mean.
a = in s8
b = in s8
sum = add s8 a, b
level = sub s8 sum, 100
out s8 level
both = add s8 a, b
mean = shr s8 both, 1
out s16 mean
