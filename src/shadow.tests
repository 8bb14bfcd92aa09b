import random { Rng }
import ./model { pick }

const signed8 = Format { sign: :signed, width: 8 }
const unsigned8 = Format { sign: :unsigned, width: 8 }
const signed16 = Format { sign: :signed, width: 16 }

fn at(step: Size) -> Overflow { Overflow { step, site: step, samples_read: 0 } }

// 200 in an s8, which the machine has as -56.
fn wrapped_at(step: Size) -> Value { Value.of(200).read_as(signed8, at(step)) }

// Half of that, which the machine has as -28 and not as 100.
fn damaged_at(step: Size) -> Value {
  compute(:shift_right, signed8, wrapped_at(step), Value.of(1), at(step + 1))
}

pub fn present_losses(value: Value) -> List<Loss> { value.copy_ledger().present.items }

fn Value.blamed(self) -> Int? { @cause()?.first.step }

test "wraparound cancels in a modular operation" {
  difference = compute(:subtract, signed8, wrapped_at(1), Value.of(90), at(2))
  expect (difference.actual, difference.exact) == (110, 110) and difference.cause() is none
  expect difference.read_as(signed16, at(3)) == Value.of(110)
}

test "wraparound that's used is damage" {
  half = damaged_at(1)
  expect (half.actual, half.exact, half.blamed()) == (-28, 100, 1)
  corrupting = wrapped_at(1).read_as(signed16, at(2)).corrupted_by(signed16)
  expect corrupting.has(1) and not corrupting.has(2)
}

test "the same bits can be right as unsigned and wrong as signed" {
  expect wrapped_at(1).read_as(unsigned8, at(2)).blamed() is none
  expect wrapped_at(1).read_as(signed8, at(2)).blamed() == 1
}

test "an earlier wrap that cancels isn't blamed for later damage" {
  sum = compute(:add, signed8, wrapped_at(1), damaged_at(2), at(4))
  expect sum.blamed() == 1

  difference = compute(:subtract, signed8, sum, Value.of(200), at(5))
  expect difference.blamed() == 2
  expect difference.cause() is some(cause) and not cause.sites.has(1)
}

test "an operand that isn't chosen isn't blamed" {
  low = compute(:subtract, signed16, damaged_at(1), Value.of(1000), at(3))
  high = damaged_at(4)
  expect compute(:maximum, signed16, low, high, at(6)).blamed() == 4
  expect compute(:maximum, signed16, high, low, at(6)).blamed() == 4
  expect compute(:minimum, signed16, high, low, at(6)).blamed() == 1
  expect select(Value.of(0), low, high).blamed() == 4
}

test "a wrong condition is blamed only if it changes the choice" {
  is_negative = compute(:less, signed8, wrapped_at(1), Value.of(0), at(2))
  choice = select(is_negative, Value.of(5), Value.of(6))
  expect (choice.actual, choice.exact, choice.blamed()) == (5, 6, 1)
  expect select(is_negative, Value.of(5), Value.of(5)) == Value.of(5)
  expect select(wrapped_at(1), Value.of(5), Value.of(6)) == Value.of(5)
}

test "a wrapped shift count is damage" {
  count = Value.of(5).read_as(Format { sign: :unsigned, width: 2 }, at(1))
  shifted = compute(:shift_left, signed8, Value.of(1), count, at(2))
  expect (shifted.actual, shifted.exact, shifted.blamed()) == (2, 32, 1)
}

test "wraps that cancel each other aren't blamed for a new overflow" {
  high = Value.of(300).read_as(signed8, at(1))
  low = Value.of(-130).read_as(signed8, at(2))
  expect compute(:add, signed8, high, low, at(3)).blamed() == 3
}

test "a wide wrap that cancels isn't blamed for a narrower instruction's overflow" {
  later = Value.of(32_900).read_as(signed16, at(1))
  expect compute(:subtract, signed8, later, Value.of(32_700), at(2)).blamed() == 2

  narrowed = later.read_as(signed8, at(2))
  expect compute(:subtract, signed16, narrowed, Value.of(32_700), at(3)).blamed() == 2
}

fn random_format(edit rng: Rng) -> Format {
  Format { sign: if rng.chance(0.7) { :signed } else { :unsigned }, width: rng.between(3, 6) }
}

// One random step on three earlier values.
fn random_step(edit rng: Rng, a: Value, b: Value, c: Value, here: Overflow) -> Value {
  format = random_format(edit rng)
  operation = match rng.below(8) {
    0 => return select(a, b, c).read_as(format, here)
    1..=3 => pick(edit rng, Operation.all)
    else => pick(edit rng, [Operation.add, :subtract, :multiply])
  }

  compute(operation, format, a, b, here) catch _ { a }
}

// Three wrapped samples, and then what a few random steps make of them.
fn random_values(edit rng: Rng) -> List<Value> {
  var values = List.filled_by(3, step => {
    Value.of(rng.between(-3, 3) * 64 + rng.between(-7, 7))
      .read_as(random_format(edit rng), at(step))
  })

  for step in 3..8 {
    (a, b, c) = (pick(edit rng, values), pick(edit rng, values), pick(edit rng, values))
    values.push(random_step(edit rng, a, b, c, at(step)))
  }

  values
}

// Random routines seldom bring a value back into range, and that's when losses are canceled.
test "a value that's brought back into range is blamed just if it's still wrong" (seed: u64) {
  var rng = random.new(seed)
  for _ in 0..10 {
    for value in random_values(edit rng) {
      back = compute(:subtract, random_format(edit rng), value, Value.of(value.exact), at(99))
      expect (back.cause() is none) == (back.actual == 0) and back.blamed() != 99
    }
  }
}

// The two may list a line's losses in different orders, so they're compared by what they blame.
test "the shortcut for right values remembers what the whole calculation does" (seed: u64) {
  var rng = random.new(seed)
  values = random_values(edit rng)
  for value in values {
    format = random_format(edit rng)
    back = compute(:subtract, format, value, Value.of(value.exact), at(97))
    other = Value.of(rng.between(-9, 9))
    (a, b) = if rng.chance(0.5) { (back, other) } else { (other, back) }
    next = if rng.chance(0.5) { format } else { random_format(edit rng) }
    for operation in Operation.all {
      quick = compute_sharing_losses(operation, next, a, b) else continue
      whole = compute(operation, next, a, b, at(98))
      for taken in values {
        last = random_format(edit rng)
        expect compute(:subtract, last, quick, taken, at(99)).cause()
          == compute(:subtract, last, whole, taken, at(99)).cause()
      }
    }
  }
}
