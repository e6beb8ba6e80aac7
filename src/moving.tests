import ./addresses { Sides }

fn oak_to(street: Text, first: HouseNumber, low: Int, high: Int, sides: Sides) -> Move {
  range = Range { block: Block { street: "OAK ST", low, high, sides }, zone: 1 }
  Move { line: 2, range, to: Destination { street, first, zone: 2 }, town: "ASHBY" }
}

test "the lowest house on the range's side takes the new number" {
  expect "{oak_to("KING RD", 200, 0, 10, :odd).arrival().block}" == "KING RD 200-208 even"
  expect "{oak_to("KING RD", 1, 99, 105, :even).arrival().block}" == "KING RD 1-5 odd"
  expect "{oak_to("KING RD", 201, 0, 10, :both).arrival().block}" == "KING RD 201-211 both"
  expect "{oak_to("KING RD", 0, 5, 5, :both).arrival().block}" == "KING RD 0-0 even"
}

fn numbers_in(block: Block) -> List<Int> {
  List
    .filled_by(12, number => Int(number))
    .filter(number => block.has(Address { street: block.street, number }))
}

test "every house shifts by the same amount" {
  move = oak_to("KING RD", each(0..=3), each(0..=2), each(3..=6), each(Sides.all))
  before = numbers_in(move.range.block)
  after = numbers_in(move.arrival().block)
  expect after == before.map(number => number - before[0] + move.to.first)
  expect after.last() == move.last()
}

test "addresses stay only if the town, the street and the numbers all do" {
  expect not oak_to("OAK ST", 1, 0, 10, :odd).changes_addresses("ASHBY")
  expect oak_to("OAK ST", 0, 0, 10, :odd).changes_addresses("ASHBY")
  expect oak_to("ELM ST", 1, 0, 10, :odd).changes_addresses("ASHBY")
  expect oak_to("OAK ST", 1, 0, 10, :odd).changes_addresses("BROOK")
}
