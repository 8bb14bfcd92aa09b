fn sites_of(members: [u8]) -> Sites {
  var sites = Sites.new()
  for site in members { sites.add(site) }
  sites
}

test "sets of sites act like lists" (left: List<u8>, right: List<u8>) {
  var sites = sites_of(left)
  expect sites.has_any(sites_of(right)) == left.any(site => right.has(site))

  sites.add_all(sites_of(right))
  for site in 0..400 {
    expect sites.has(site) == (left + right).any(member => member == site)
  }
}
