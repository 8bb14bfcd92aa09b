test "merging keeps the earliest overflow and every site" (events: List<(u8, u8)>) {
  overflows = events.map(((step, site)) => Overflow { step, site, samples_read: 0 })
  var merged: Cause? = none
  for overflow in overflows { merged = merge(merged, Cause.of(overflow)) }

  expect merged?.first == overflows.min_by(overflow => overflow.step)
  cause = merged else return
  for site in 0..400 {
    expect cause.sites.has(site) == overflows.any(overflow => overflow.site == site)
  }
}
