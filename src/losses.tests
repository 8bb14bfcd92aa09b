import ./shadow { Value, compute, present_losses }

const signed8 = Format { sign: :signed, width: 8 }
const signed16 = Format { sign: :signed, width: 16 }

fn at(line: Size) -> Overflow { Overflow { step: line, site: line, samples_read: 0 } }

fn describe(value: Value) -> Text {
  losses = present_losses(value).map(loss => "{loss.role} {loss.first.site}: {loss.amount}")
  "{value.actual} {value.exact}: {losses.sorted().join(", ")}"
}

test "the example at the top of the module" {
  a = Value.of(200).read_as(signed8, at(1))
  b = Value.of(300).read_as(signed8, at(2))
  c = compute(:move, signed8, a, a, at(3))
  d = compute(:add, signed16, a, b, at(4))
  e = compute(:divide, signed16, d, Value.of(5), at(5))
  expect [a, b, c, d, e].map(describe) == [
    "-56 200: carrier 1: -256, origin 1: -256",
    "44 300: carrier 2: -256, origin 2: -256",
    "-56 200: carrier 1: -256, carrier 3: -256, origin 1: -256",
    "-12 500: carrier 1: -256, carrier 2: -256, origin 1: -256, origin 2: -256",
    "-2 100: carrier 1: -102, carrier 2: -102, lead 1: -102, partner 2: -102",
  ]
}

fn loss_at(step: Int, site: Size, amount: i128) -> Loss {
  first = Overflow { step, site, samples_read: 0 }
  Loss { first, amount, role: :origin, extent: :used_whole }
}

test "a cause has the earliest overflow and every site" (events: List<(u8, u8)>) {
  // No two sites overflow in the same step.
  added = events.map(((step, site)) => loss_at(Int(step) * 256 + site, site, 1))
  var losses = Losses.new()
  for loss in added { losses.add(loss) }

  expect losses.cause()?.first == added.min_by(loss => loss.first.step)?.first
  cause = losses.cause() else return
  for site in 0..400 {
    expect cause.sites.has(site) == added.any(loss => loss.first.site == site)
  }
}

test "a line has one loss however often it overflows, until they cancel" (
  events: List<(u8, Bool)>,
) {
  added = events.map(((site, is_up)) => loss_at(0, site % 3, if is_up { 256 } else { -256 }))
  var losses = Losses.new()
  for loss in added { losses.add(loss) }

  totals = List.filled_by(3, site => {
    loss_at(0, site, added.sum(loss => if loss.first.site == site { Int(loss.amount) } else { 0 }))
  })

  expect losses.items == totals.filter(loss => loss.amount != 0)
}

test "a wrap that the losses caused goes to the one that pushed furthest" {
  direction: i128 = each(1, -1)
  var losses = Losses.new()
  for site, amount in [100, 120, -10] { losses.add(loss_at(0, site, direction * amount)) }
  losses.absorb(direction * (210 - 256))
  expect losses.items.map(loss => direction * loss.amount) == [100, 120 - 256, -10]
}

test "a loss that's scaled to nothing is gone" {
  var losses = Losses.new()
  losses.add(loss_at(0, 0, 1 << 100))
  losses.add(loss_at(1, 1, 3))
  losses.scale(1 << 28)
  expect losses.items == [loss_at(1, 1, 3 << 28)]
}

test "whether a format discards an error depends on its sign" {
  loss = loss_at(0, 0, 256)
  expect not loss.persists(Format { sign: :unsigned, width: 8 }, 200)
  expect loss.persists(Format { sign: :signed, width: 8 }, 200)
}
