fn elm(low: Int, high: Int, sides: Sides) -> Block { Block { street: "ELM ST", low, high, sides } }

fn pieces_of(block: Block, among: [Block]) -> List<(Block, Size?)> {
  index = Index.of(among.map(each => Range { block: each, zone: 1 }))
  index.split(block).map(piece => (piece.block, piece.owner))
}

test "a block with one owner, or with none, stays whole" {
  block = elm(each(0, 1), each(999_998, 999_999), :both)
  expect pieces_of(block, among: [block]) == [(block, 0)]
  expect pieces_of(block, among: []) == [(block, none)]
}

test "a cut on one side leaves the other side whole" {
  expect pieces_of(elm(1, 100, :both), among: [elm(20, 40, :odd)]) == [
    (elm(1, 19, :odd), none),
    (elm(2, 100, :even), none),
    (elm(21, 39, :odd), 0),
    (elm(41, 99, :odd), none),
  ]
}

test "pieces that face each other are joined only if they have the same owner" {
  expect pieces_of(elm(1, 100, :both), among: [elm(1, 49, :odd), elm(2, 50, :even)])
    == [(elm(1, 49, :odd), 0), (elm(2, 50, :even), 1), (elm(51, 100, :both), none)]
}
