fn loss_at(step: Int, site: Size, amount: i128) -> Loss {
  Loss { first: Overflow { step, site, samples_read: 0 }, amount, role: :origin, format: none }
}

test "a cause has the earliest overflow and every site" (events: List<(u8, u8)>) {
  // No two sites overflow in the same step.
  added = events.map(((step, site)) => loss_at(Int(step) * 256 + site, site, 1))
  var losses = Losses.new()
  for loss in added { losses.add(loss) }

  expect losses.cause()?.first == added.min_by(loss => loss.first.step)?.first
  cause = losses.cause() else return
  for site in 0..400 {
    expect cause.sites.has(site) == added.any(loss => loss.first.site == site)
  }
}

test "a line has one loss however often it overflows, until they cancel" (
  events: List<(u8, Bool)>,
) {
  added = events.map(((site, is_up)) => loss_at(0, site % 3, if is_up { 256 } else { -256 }))
  var losses = Losses.new()
  for loss in added { losses.add(loss) }

  totals = List.filled_by(3, site => {
    loss_at(0, site, added.sum(loss => if loss.first.site == site { Int(loss.amount) } else { 0 }))
  })

  expect losses.items == totals.filter(loss => loss.amount != 0)
}

test "a wrap that the losses caused goes to the one that pushed furthest" {
  direction: i128 = each(1, -1)
  var losses = Losses.new()
  for site, amount in [100, 120, -10] { losses.add(loss_at(0, site, direction * amount)) }
  losses.absorb(direction * (210 - 256))
  expect losses.items.map(loss => direction * loss.amount) == [100, 120 - 256, -10]
}

test "a loss that's scaled to nothing is gone" {
  var losses = Losses.new()
  losses.add(loss_at(0, 0, 1 << 100))
  losses.add(loss_at(1, 1, 3))
  losses.scale(1 << 28)
  expect losses.items == [loss_at(1, 1, 3 << 28)]
}

test "whether a format discards an error depends on its sign" {
  loss = loss_at(0, 0, 256)
  expect not loss.persists(Format { sign: :unsigned, width: 8 }, 200)
  expect loss.persists(Format { sign: :signed, width: 8 }, 200)
}
