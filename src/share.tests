fn offers_of(pairs: [(Int, Int)]) -> List<Offer> {
  pairs.map(((size, times)) => Offer { size, times })
}

test "the nearest filler goes first" {
  expect choose(offers_of([(3, 1), (9, 1), (9, 1)]), 4) == [3, 1, 0]
  expect choose(offers_of([(3, 1)]), 4) == [3] and choose([], 4).is_empty()
}

test "a table gives a byte from each repetition, and never too many" {
  expect choose(offers_of([(5, 3), (9, 1)]), 4) == [1, 1]
  expect choose(offers_of([(5, 3)]), 4) == [1]
}

test "near filler is passed over if only that makes the sum come out" {
  expect choose(offers_of([(3, 1), (2, 2)]), 4) == [2, 1]
  expect choose(offers_of([(1, 2), (1, 3)]), 3) == [0, 1]
}

type Small = Int where 1 <= it <= 6
type Need = Int where 0 <= it <= 60

test "no other choice comes closer" (pairs: [(Small, Small); 4], need: Need) {
  offers = pairs.map(((size, times)) => Offer { size, times })
  var totals = Set.of([0])
  for offer in offers {
    for total in totals.keys() {
      for bytes in 0..=offer.size { totals.add(total + bytes * offer.times) }
    }
  }

  var total = 0
  for index, bytes in choose(offers, need) {
    expect 0 <= bytes <= offers[index].size
    total += bytes * offers[index].times
  }

  expect total == totals.keys().filter(sum => sum <= need).max()
}
