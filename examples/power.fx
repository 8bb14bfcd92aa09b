# A total-power detector: an 8-tap low-pass filter, whose output is squared and averaged over 256
# samples. The filter has bits to spare, but strong interference overflows the total.
array taps = -2, 4, 22, 40, 40, 22, 4, -2
array history[8]

total = mov u18 0
repeat 256 as n
  x = in s8
  slot = and u8 n, 7
  store s16 history[slot], x

  sum = mov s32 0
  repeat 8 as k
    slot = sub s16 n, k
    slot = and u8 slot, 7
    past = load s16 history[slot]
    tap = load s16 taps[k]
    term = mul s32 past, tap
    sum = add s32 sum, term
  end

  volts = shr s32 sum, 7
  power = mul u32 volts, volts
  total = add u18 total, power
end

mean = shr u18 total, 8
out u16 mean
