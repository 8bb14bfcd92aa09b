test "merging keeps the earliest overflow and every site" (events: List<(u8, u8)>) {
  overflows = events.map(((step, site)) => Overflow { step, site, samples_read: 0 })
  var cause = Cause.of(overflows.first() else return)
  for overflow in overflows { cause.merge(Cause.of(overflow)) }

  expect cause.first == overflows.min_by(overflow => overflow.step)
  for site in 0..400 {
    expect cause.sites.has(site) == overflows.any(overflow => overflow.site == site)
  }
}
