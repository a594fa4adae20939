fn sizes_taken(pairs: [(Int, Int)], need: Count) -> List<Int> {
  choose(pairs.map(((size, times)) => Offer { size, times }), need).map(taken => taken.size)
}

test "the nearest filler goes first" {
  expect sizes_taken([(3, 1), (9, 1), (9, 1)], 4) == [3, 1, 0]
  expect sizes_taken([(3, 1)], 4) == [3] and sizes_taken([], 4).is_empty()
}

test "a table gives a byte from each repetition, and never too many" {
  expect sizes_taken([(5, 3), (9, 1)], 4) == [1, 1]
  expect sizes_taken([(5, 3)], 4) == [1]
}

test "near filler is passed over if only that makes the sum come out" {
  expect sizes_taken([(3, 1), (2, 2)], 4) == [2, 1]
  expect sizes_taken([(1, 2), (1, 3)], 3) == [0, 1]
}

type Small = Int where 1 <= it <= 6
type Need = Int where 0 <= it <= 60

test "no other choice of filler comes closer to the need" (pairs: [(Small, Small); 4], need: Need) {
  offers = pairs.map(((size, times)) => Offer { size, times })
  var totals = Set.of([0])
  for offer in offers {
    for total in totals.keys() {
      for bytes in 0..=offer.size { totals.add(total + bytes * offer.times) }
    }
  }

  var total = 0
  for index, bytes in sizes_taken(offers.map(offer => (Int(offer.size), Int(offer.times))), need) {
    expect 0 <= bytes <= offers[index].size
    total += bytes * offers[index].times
  }

  expect total == totals.keys().filter(sum => sum <= need).max()
}
