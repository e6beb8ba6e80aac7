// Addresses, and the ranges that assign them to response zones. All are within one town.

// These limits are what the files' columns can hold.
pub const max_house_number = 999_999
pub type HouseNumber = Int where 0 <= it <= max_house_number
pub type Zone = Int where 0 <= it <= 99_999

pub type Side = odd | even

pub fn side_of(number: Int) -> Side {
  if number % 2 == 0 { :even } else { :odd }
}

pub table Sides | letter: Str {
  odd           | "O"
  even          | "E"
  both          | "B"
}

pub fn Sides.only(side: Side) -> Sides {
  match side {
    :odd => :odd
    :even => :even
  }
}

pub fn Sides.has(self, side: Side) -> Bool { self == :both or self == Sides.only(side) }

pub data Address { street: Text, number: HouseNumber }

// The house numbers from low to high, on one side of a street or on both.
pub data Block { street: Text, low: HouseNumber, high: HouseNumber, sides: Sides } where low <= high

pub fn Block.has(self, address: Address) -> Bool {
  // One side of a street never takes in a house from the other.
  claim if result and @sides == :odd { address.number % 2 == 1 }
  claim if result and @sides == :even { address.number % 2 == 0 }

  // Otherwise it has every house of its street from low to high, and no other.
  spec is_between_ends = address.street == @street and @low <= address.number <= @high
  claim if result { is_between_ends }
  claim if is_between_ends and address.number % 2 == 1 and @sides != :even { result }
  claim if is_between_ends and address.number % 2 == 0 and @sides != :odd { result }

  address.street == @street
    and @low <= address.number <= @high
    and @sides.has(side_of(address.number))
}

pub fn Block.first(self) -> Address { Address { street: @street, number: @low } }

// The number of the lowest house, since a block's ends needn't be on its side.
pub fn Block.lowest(self) -> Int {
  claim every address: Address {
    if @has(address) {
      0 <= result <= address.number and @has(Address { ..address, number: result })
    }
  }

  if @sides.has(side_of(@low)) { @low } else { @low + 1 }
}

pub fn Block.highest(self) -> Int {
  claim every address: Address {
    if @has(address) {
      address.number <= result <= @high and @has(Address { ..address, number: result })
    }
  }

  if @sides.has(side_of(@high)) { @high } else { @high - 1 }
}

// As many houses, as far apart, of which the lowest has this address. Both its ends are houses.
pub fn Block.starting_at(self, street: Str, low: HouseNumber) -> Block {
  high = low + @highest() - @lowest()
  sides = if @sides == :both and low < high { Sides.both } else { Sides.only(side_of(low)) }
  Block { street, low, high, sides }
}

pub fn Block.address_count(self) -> Int {
  claim result == @count_below(@high + 1)

  proof every_other_number_is_odd(self, @high + 1)
  all = @high - @low + 1
  odd = (@high + 1) / 2 - @low / 2
  match @sides {
    :odd => odd
    :even => all - odd
    :both => all
  }
}

// Counts a block's houses one at a time.
pub spec fn Block.count_below(self, limit: Int) -> Int {
  decreases limit

  if limit <= @low or limit > @high + 1 { return 0 }
  @count_below(limit - 1) + Int(@has(Address { street: @street, number: limit - 1 }))
}

proof fn every_other_number_is_odd(block: Block, limit: Int) {
  require block.low <= limit <= block.high + 1

  spec odd = limit / 2 - block.low / 2
  claim block.count_below(limit) == match block.sides {
    :odd => odd
    :even => limit - block.low - odd
    :both => limit - block.low
  }
}

// Makes one block of two that face each other, such as 1-9 odd and 2-10 even.
pub fn Block.joined(self, next: Block) -> Block? {
  claim if result is some(both) {
    both.has(both.first())
      and every address: Address { both.has(address) == (@has(address) or next.has(address)) }
  }

  are_opposite = (@sides, next.sides) is (:odd, :even) | (:even, :odd)
  are_level = next.low == @low + 1 and (next.high - @high).abs() == 1
  ends_are_real = @has(@first()) and @sides.has(side_of(@high))
  if not (@street == next.street and are_opposite and are_level and ends_are_real) { return none }
  Block { ..self, high: max(@high, next.high), sides: :both }
}

Block is Shown {
  fn text(self) -> Text { "{@street} {@low}-{@high} {@sides.name}" }
}

pub data Range { block: Block, zone: Zone }

pub spec fn routes(ranges: [Range], address: Address, zone: Zone) -> Bool {
  any range in ranges { range.block.has(address) and range.zone == zone }
}

pub spec fn covers(ranges: [Range], address: Address) -> Bool {
  any range in ranges { range.block.has(address) }
}

test "a block has its ends, and only its own sides and street" {
  block = Block { street: "ELM ST", low: 3, high: 6, sides: each(Sides.all) }
  numbers: List<HouseNumber> = [2, 3, 4, 5, 6, 7]
  expected: List<HouseNumber> = match block.sides {
    :odd => [3, 5]
    :even => [4, 6]
    :both => [3, 4, 5, 6]
  }

  expect numbers.filter(number => block.has(Address { street: "ELM ST", number })) == expected
  expect not numbers.any(number => block.has(Address { street: "OAK ST", number }))
}

test "a block counts the addresses that it has" {
  block = Block { street: "ELM ST", low: each(0..=3), high: each(3..=6), sides: each(Sides.all) }
  numbers = List.filled_by(9, number => number)
  expect block.address_count()
    == numbers.count(number => block.has(Address { street: "ELM ST", number }))
}
