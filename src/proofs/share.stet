// Why the search for a share of filler misses no total.
part of share

// Whether this many of the first offers can give just this total.
spec fn can_make(offers: [Offer], count: Int, total: Int) -> Bool {
  decreases (count, 0)

  if not (0 < count <= offers.size) { return total == 0 }
  can_make_with(offers, count - 1, total, offers[count - 1].size)
}

// The same, with up to `size` bytes of the next offer too.
spec fn can_make_with(offers: [Offer], count: Int, total: Int, size: Int) -> Bool {
  decreases (count, size + 1)

  0 <= count < offers.size
    and total >= 0
    and size >= 0
    and (can_make(offers, count, total)
      or can_make_with(offers, count, total - offers[count].times, size - 1))
}

// Whether the table has every total that this many of the first offers can give.
spec fn has_all(fewest: [u32?], offers: [Offer], count: Int) -> Bool {
  every total in 0..fewest.size {
    if can_make(offers, count, total) { fewest[total] is not none }
  }
}

proof fn part_can_be_added(offers: [Offer], count: Int, total: Int, part: Int, size: Int) {
  require 0 <= count < offers.size, 0 <= part <= size, total >= 0, can_make(offers, count, total)
  claim can_make_with(offers, count, total + part * offers[count].times, size)

  if part > 0 { part_can_be_added(offers, count, total, part - 1, size - 1) }
}

proof fn smaller_part_is_allowed(offers: [Offer], count: Int, total: Int, size: Int) {
  require 0 <= count < offers.size
  claim if can_make_with(offers, count, total, size - 1) {
    can_make_with(offers, count, total, size)
  }

  if size > 0 {
    smaller_part_is_allowed(offers, count, total - offers[count].times, size - 1)
  }
}

proof fn choice_can_be_made(offers: [Offer], taken: [Offer], count: Int) {
  require is_within(offers, taken), 0 <= count <= offers.size
  claim bytes_in(taken[..count]) >= 0 and can_make(offers, count, bytes_in(taken[..count]))

  if count > 0 {
    last = count - 1
    choice_can_be_made(offers, taken, last)
    part_can_be_added(offers, last, bytes_in(taken[..last]), taken[last].size, offers[last].size)
  }
}
