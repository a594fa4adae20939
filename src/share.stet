// Decides how much to take from each stretch of spare filler.
import ./field { Count }

// A stretch of `size` bytes that occurs `times` times. A byte can only be taken from all of them.
pub data Offer { size: Count, times: Times }
pub type Times = Int where 1 <= it <= field.max_bytes

// Returns the bytes to take from each offer, to come as close to the need as is possible without
// passing it. Earlier offers are preferred.
pub fn choose(offers: [Offer], need: Count) -> List<Int> {
  var taken = List<Int>(), left: Int = need
  for offer in offers {
    bytes = min(offer.size, left / offer.times)
    taken.push(bytes)
    left -= bytes * offer.times
  }

  is_all_taken = every i in 0..offers.size { taken[i] == offers[i].size }
  if left == 0 or is_all_taken { taken } else { search(offers, need) }
}

// Taking the most from each in turn can leave a remainder that no later table divides.
fn search(offers: [Offer], need: Count) -> List<Int> {
  fewest = fewest_offers(offers, need)
  var left = fewest.find_last_where(count => count is not none) else panic("0 takes no offers")
  var taken = List.filled(offers.size, 0)
  for index, offer in reverse offers {
    var bytes = 0
    while not (fewest[left] is some(count) and count <= index) {
      if bytes == offer.size or left < offer.times { panic("this total can be made") }
      bytes += 1
      left -= offer.times
    }

    taken[index] = bytes
  }

  taken
}

// For each total up to the need, how many of the first offers it takes to make it, if any can.
fn fewest_offers(offers: [Offer], need: Count) -> List<u32?> {
  var fewest: List<u32?> = List.filled(need + 1, none)
  fewest[0] = 0
  for index, offer in offers {
    if fewest[need] is not none { break }

    // Each pass visits the totals that are whole bytes of this offer apart.
    for first in 0..min(offer.times, need + 1) {
      var bytes_left = 0, total = first
      while total <= need {
        if fewest[total] is not none {
          bytes_left = offer.size
        } else if bytes_left > 0 {
          fewest[total] = u32(index + 1)
          bytes_left -= 1
        }

        total += offer.times
      }
    }
  }

  fewest
}
