// What can be left out of a show to shorten it, and in what order.
import ./decoys

// A bit is numbered by the theft that it goes with, from 0.
pub type Bit =
  | opening
  | feint(Int)     // with the wait that follows it. The first is the whole routine.
  | decoy(Int)     // the shop that's passed on the way to that theft
  | reaction(Int)  // the keeper's, with the pauses around that theft

// Returns every bit of a show, with the first to be cut first.
pub fn order(theft_count: Size) -> List<Bit> {
  later_feints = List.filled_by(theft_count - 1, index => Bit.feint(index + 1))
  thin_out(later_feints)
    + thin_out(decoys.slots(theft_count).map(turn => Bit.decoy(turn)))
    + thin_out(List.filled_by(theft_count, turn => Bit.reaction(turn)))
    + [:opening, :feint(0)]
}

// Puts a row of bits in an order to cut them in, so that however many are left, they're spread
// along the row. Steps of the golden ratio do that, since each lands in the widest gap so far.
fn thin_out(row: [Bit]) -> List<Bit> {
  var unplaced = List.filled_by(row.size, index => index), kept_longest = List<Bit>()
  for step in 0..row.size {
    aim = (300 + 618 * step) % 1000 * row.size / 1000
    nearest = unplaced.find_min_by(index => (index - aim).abs()) else panic("one is left")
    kept_longest.push(row[unplaced.remove(nearest)])
  }

  kept_longest.reversed()
}
