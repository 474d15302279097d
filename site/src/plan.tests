import random
import ./moves { after_move }

fn plan(street: [Id], settled: [Id], pinned: [Id] = []) -> List<Move> {
  plan_moves(street, settled, pinned, street.map(_ => 0))
}

expect plan([], []).is_empty()
expect plan([4, 1, 2, 3], [1, 2, 3, 4]) == [Move { group: 4, behind: 3 }]

test "groups pass a pinned one from the head down" {
  expect plan([3, 1, 2], [1, 2, 3], pinned: [3])
    == [Move { group: 1, behind: none }, Move { group: 2, behind: 1 }]
}

test "no move is wasted, and they end in the settled lineup" (seed: u32, size: u8) {
  settled = List.filled_by(size % 30, at => Int(at))
  var street = copy settled, rng = random.new(seed)
  rng.shuffle(edit street)
  for move in plan(street, settled, pinned: [7]) {
    next = after_move(street, move)
    expect next != street and move.group != 7
    street = next
  }

  expect street == settled
}
