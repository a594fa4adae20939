// Decides how much to take from each stretch of free bytes.
part proofs/share

import ./field { Count }

// A stretch of `size` bytes that occurs `times` times. A byte can only be taken from all of them.
pub data Offer { size: Count, times: Times }
pub type Times = Int where 1 <= it <= field.max_bytes

spec fn is_within(offers: [Offer], taken: [Offer]) -> Bool {
  taken.size == offers.size and every i in 0..offers.size {
    taken[i].size <= offers[i].size and taken[i].times == offers[i].times
  }
}

spec fn bytes_in(offers: [Offer]) -> Int { offers.sum(offer => offer.size * offer.times) }

// Whether no other choice comes closer to the need than this many bytes, without passing it.
spec fn is_closest(offers: [Offer], need: Int, bytes: Int) -> Bool {
  every other: List<Offer> {
    if is_within(offers, other) and bytes_in(other) <= need { bytes_in(other) <= bytes }
  }
}

// Returns the part to take of each offer, to come as close to the need as is possible without
// passing it. Earlier offers are preferred.
pub fn choose(offers: [Offer], need: Count) -> List<Offer> {
  // No filler gives more than it has, and together they give no more than is needed.
  claim is_within(offers, result) and bytes_in(result) <= need

  // If the filler can meet the need it does, and otherwise it gives all that it can.
  claim is_closest(offers, need, bytes_in(result))

  var taken = List<Offer>(), left: Int = need
  for offer in offers {
    size = min(offer.size, left / offer.times)
    taken.push(Offer { ..offer, size })
    left -= size * offer.times
  }

  if left == 0 or taken == offers { taken } else { search(offers, need) }
}

// Taking the most from each in turn can leave a remainder that no later table divides.
fn search(offers: [Offer], need: Count) -> List<Offer> {
  claim is_within(offers, result) and bytes_in(result) <= need
  claim is_closest(offers, need, bytes_in(result))

  fewest = fewest_offers(offers, need)
  var left = fewest.find_last_where(count => count is not none) else panic("0 takes no offers")
  spec best = left
  prove is_closest(offers, need, best) by {
    prove every other: List<Offer> {
      if is_within(offers, other) and bytes_in(other) <= need { bytes_in(other) <= best }
    } by {
      choice_can_be_made(offers, other, offers.size)
    }
  }

  var taken = offers.map(offer => Offer { ..offer, size: 0 })
  for index, offer in reverse offers {
    invariant left >= 0 and bytes_in(taken) + left == best
    invariant fewest[left] is some(count) and count <= index

    var size = 0
    while not (fewest[left] is some(count) and count <= index) {
      invariant left >= 0 and size >= 0 and bytes_in(taken) + size * offer.times + left == best

      if size == offer.size or left < offer.times { panic("this total can be made") }
      size += 1
      left -= offer.times
    }

    taken[index] = Offer { ..offer, size }
  }

  taken
}

// For each total up to the need, how many of the first offers it takes to make it, if any can.
fn fewest_offers(offers: [Offer], need: Count) -> List<u32?> {
  claim result.size == need + 1
  claim every total in 0..=need {
    if result[total] is some(count) { count <= offers.size and (count > 0 or total == 0) }
  }

  // It finds the need itself, or else every total that can be made.
  claim result[need] is not none or has_all(result, offers, offers.size)

  var fewest: List<u32?> = List.filled(need + 1, none)
  fewest[0] = 0
  for index, offer in offers {
    // Every total that the earlier offers can make has been found.
    invariant fewest.size == need + 1 and has_all(fewest, offers, index)

    if fewest[need] is not none { break }

    // Each pass visits the totals that are whole bytes of this offer apart.
    for first in 0..min(offer.times, need + 1) {
      var bytes_left = 0, total = first
      while total <= need {
        invariant fewest.size == need + 1 and has_all(fewest, offers, index)
        invariant total >= 0 and total % offer.times == first and 0 <= bytes_left <= offer.size

        invariant every t in 0..=need {
          if (t % offer.times < first or (t % offer.times == first and t < total))
              and can_make_with(offers, index, t, offer.size) {
            fewest[t] is not none
          }
        }

        // The previous total needs all of this offer but `bytes_left`, however it's made.
        invariant not can_make_with(offers, index, total - offer.times, offer.size - bytes_left - 1)

        proof smaller_part_is_allowed(offers, index, total - offer.times, offer.size - 1)
        if fewest[total] is not none {
          bytes_left = offer.size
        } else if bytes_left > 0 {
          fewest[total] = u32(index + 1)
          bytes_left -= 1
        }

        total += offer.times
      }
    }
  }

  fewest
}
