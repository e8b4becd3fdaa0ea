// Why `first_taken_off`, which goes down a route, agrees with `remains`, which goes up it.
part of removals

spec fn is_uncut(kitchen: Kitchen, removed: [Text], route: [Text]) -> Bool {
  every at in 1..route.size {
    not removed.has(route[at]) or plate.has_premade(kitchen, route[..at])
  }
}

proof fn remains_if_uncut(kitchen: Kitchen, top: Text, removed: [Text], route: [Text]) {
  require plate.remains(kitchen, top, [], route)
  claim plate.remains(kitchen, top, removed, route) == is_uncut(kitchen, removed, route)

  if route.size > 1 {
    above = route[..route.size - 1]
    remains_if_uncut(kitchen, top, removed, above)
  }
}
