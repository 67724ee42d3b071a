// The kinds, in the order that the owner gave.
fn kind(bit: Bit) -> Int {
  match bit {
    :opening | :feint(0) => 4
    :feint(_) => 1
    :decoy(_) => 2
    :reaction(_) => 3
  }
}

fn turn_of(bit: Bit) -> Int {
  match bit {
    :opening => 0
    :feint(turn) | :decoy(turn) | :reaction(turn) => turn
  }
}

test "every bit can be cut, and each kind only once the one before is all gone" {
  count = each(1..=60)
  var bits: List<Bit> = [:opening]
  for turn in 0..count { bits += [:feint(turn), :reaction(turn)] }
  for turn in decoys.slots(count) { bits.push(:decoy(turn)) }

  expect order(count).size == bits.size and Set.of(order(count)) == Set.of(bits)
  expect order(count).map(bit => kind(bit)).is_sorted()
}

test "what's left of a kind is spread along the whole canyon" {
  count = each(1..=60)
  wanted = each(1..=3)
  bits = order(count).filter(bit => kind(bit) == wanted)
  row = bits.map(bit => turn_of(bit)).sorted()
  for left in 2..=bits.size {
    kept = bits.last_items(left).map(bit => row.find(turn_of(bit)) else panic("it's in the row"))
    expect kept.any(at => 2 * at < row.size) and kept.any(at => 2 * at >= row.size - 1)

    // No stretch goes without for more than twice as long as if they were evenly spaced.
    posts = [-1] + kept.sorted() + [row.size]
    for i in 1..posts.size { expect (posts[i] - posts[i - 1] - 1) * left <= 2 * row.size }
  }
}
