# A two-stage CIC filter that decimates 8-bit samples by 16. Its integrators wrap all the time, by
# design, and its combs cancel that. Full-scale input needs all 16 bits at every stage.
var first = 0
var second = 0
var last_second = 0
var last_step = 0

repeat 16
  x = in s8
  first = add s16 first, x
  second = add s16 second, first
end

step = sub s16 second, last_second
last_second = mov s16 second
y = sub s16 step, last_step
last_step = mov s16 step
out s16 y
