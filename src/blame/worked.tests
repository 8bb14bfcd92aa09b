// Routines that the worked cases of several rules share.

// Given 100, lines 2 and 3 each lose 256.
pub const two_wraps = "x = in s8\na = add s8 x, 100\nb = mul s8 x, 3\n"

pub const integrator = """
  var acc = 0
  var last = 0
  repeat 2
    a = in s8
    b = in s8
    ga = mul s10 a, 5
    gb = mul s10 b, 6
    s = add s16 ga, gb
    acc = add s16 acc, s
  end
  y = sub s16 acc, last
  last = mov s16 acc
  out s16 y
  """

pub const moving_sum = """
  array past[4]
  var sum = 0
  repeat 4 as i
    a = in s8
    b = in s8
    ga = mul s10 a, 5
    gb = mul s10 b, 6
    s = add s16 ga, gb
    gone = load s16 past[i]
    store s16 past[i], s
    sum = add s16 sum, s
    sum = sub s16 sum, gone
    out s16 sum
  end
  """
