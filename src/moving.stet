// Where a move takes each house of its range.
import ./addresses { Address, Block, HouseNumber, Range, Zone }

// `first` is the new number of the range's lowest house.
pub data Destination { street: Text, first: HouseNumber, zone: Zone }

// `town` is the one that receives the houses, which may be the sender.
pub data Move { line: Size, range: Range, to: Destination, town: Text }

// No house is moved twice.
pub spec fn move_no_house_twice(moves: [Move]) -> Bool {
  every address: Address {
    every a in moves {
      every b in moves {
        if a.range.block.has(address) and b.range.block.has(address) { a == b }
      }
    }
  }
}

pub fn Move.shift(self) -> Int { @to.first - @range.block.lowest() }

// The new number of the range's highest house, which may be too large for a house.
pub fn Move.last(self) -> Int {
  claim every former: Address {
    if @range.block.has(former) {
      former.number + @shift() <= result
        and any top: Address { @range.block.has(top) and top.number + @shift() == result }
    }
  }

  @range.block.highest() + @shift()
}

pub fn Move.changes_addresses(self, sender: Str) -> Bool {
  claim every former: Address {
    every address: Address {
      if @takes(former, address) { result == (@town != sender or address != former) }
    }
  }

  @town != sender or @to.street != @range.block.street or @shift() != 0
}

// Whether the house that was at `former` ends up at `address`.
pub spec fn Move.takes(self, former: Address, address: Address) -> Bool {
  @range.block.has(former)
    and address.street == @to.street
    and address.number == former.number + @shift()
}

// The old address of the house that arrives at this one, if any does.
pub spec fn Move.origin(self, address: Address) -> Address? {
  claim every former: Address { (result == former) == @takes(former, address) }

  number = address.number - @shift()
  if not (0 <= number <= 999_999) { return none }
  source = Address { street: @range.block.street, number }
  if @takes(source, address) { source } else { none }
}

pub spec fn Move.fills(self, address: Address) -> Bool { @origin(address) is not none }

// The houses that leave, in a block whose ends are on its side.
pub fn Move.departure(self) -> Block {
  claim every address: Address { result.has(address) == @range.block.has(address) }
  claim result.low == @range.block.lowest()

  @range.block.starting_at(@range.block.street, @range.block.lowest())
}

pub fn Move.arrival(self) -> Range {
  claim every address: Address { result.block.has(address) == @fills(address) }
  claim result.zone == @to.zone and result.block.low == @to.first

  Range { block: @range.block.starting_at(@to.street, @to.first), zone: @to.zone }
}
