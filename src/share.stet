// Decides how much to take from each stretch of spare filler.
import ./field { Count }

// A stretch of `size` bytes that occurs `times` times. A byte can only be taken from all of them.
pub data Offer { size: Count, times: Times }
pub type Times = Int where 1 <= it <= field.max_bytes

spec fn is_within(offers: [Offer], taken: [Offer]) -> Bool {
  taken.size == offers.size and every i in 0..offers.size {
    taken[i].size <= offers[i].size and taken[i].times == offers[i].times
  }
}

spec fn bytes_in(offers: [Offer]) -> Int { offers.sum(offer => offer.size * offer.times) }

// Returns the part to take of each offer, to come as close to the need as is possible without
// passing it. Earlier offers are preferred.
pub fn choose(offers: [Offer], need: Count) -> List<Offer> {
  // No filler gives more than it has, and together they give no more than is needed.
  claim is_within(offers, result) and bytes_in(result) <= need

  var taken = List<Offer>(), left: Int = need
  for offer in offers {
    size = min(offer.size, left / offer.times)
    taken.push(Offer { ..offer, size })
    left -= size * offer.times
  }

  if left == 0 or taken == offers { taken } else { search(offers, need) }
}

// Taking the most from each in turn can leave a remainder that no later table divides.
fn search(offers: [Offer], need: Count) -> List<Offer> {
  claim is_within(offers, result) and bytes_in(result) <= need

  fewest = fewest_offers(offers, need)
  var left = fewest.find_last_where(count => count is not none) else panic("0 takes no offers")
  var taken = offers.map(offer => Offer { ..offer, size: 0 })
  for index, offer in reverse offers {
    invariant left >= 0 and bytes_in(taken) + left <= need

    var size = 0
    while not (fewest[left] is some(count) and count <= index) {
      invariant left >= 0 and size >= 0 and bytes_in(taken) + size * offer.times + left <= need

      if size == offer.size or left < offer.times { panic("this total can be made") }
      size += 1
      left -= offer.times
    }

    taken[index] = Offer { ..offer, size }
  }

  taken
}

// For each total up to the need, how many of the first offers it takes to make it, if any can.
fn fewest_offers(offers: [Offer], need: Count) -> List<u32?> {
  var fewest: List<u32?> = List.filled(need + 1, none)
  fewest[0] = 0
  for index, offer in offers {
    if fewest[need] is not none { break }

    // Each pass visits the totals that are whole bytes of this offer apart.
    for first in 0..min(offer.times, need + 1) {
      var bytes_left = 0, total = first
      while total <= need {
        if fewest[total] is not none {
          bytes_left = offer.size
        } else if bytes_left > 0 {
          fewest[total] = u32(index + 1)
          bytes_left -= 1
        }

        total += offer.times
      }
    }
  }

  fewest
}
