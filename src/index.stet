// Finds which of a list of ranges holds each address, without visiting addresses one at a time.
import ./addresses { Address, Block, Range, Side, Sides, Zone, covers, routes, side_of }
import ./runs { Run, Runs }

// Every address in the ranges has one owner, which is the position of a range that has it.
pub type Index { pub readonly ranges: List<Range>, odd: Map<Text, Runs>, even: Map<Text, Runs> }
  claim indexes(@odd, @ranges, :odd)
  claim indexes(@even, @ranges, :even)

spec fn indexes(streets: Map<Text, Runs>, ranges: [Range], side: Side) -> Bool {
  every address: Address {
    if side_of(address.number) == side {
      match owner_in(streets, address) {
        some(owner) => owner < ranges.size and ranges[owner].block.has(address)
        none => every range in ranges { not range.block.has(address) }
      }
    }
  }
}

spec fn owner_in(streets: Map<Text, Runs>, address: Address) -> Size? {
  line = try streets.get(address.street)
  line.owner_of(address.number)
}

pub spec fn Index.owner_of(self, address: Address) -> Size? {
  match side_of(address.number) {
    :odd => owner_in(@odd, address)
    :even => owner_in(@even, address)
  }
}

pub fn Index.of(take ranges: List<Range>) -> Index {
  claim result.ranges == old ranges

  Index { odd: index_side(ranges, :odd), even: index_side(ranges, :even), ranges }
}

fn index_side(ranges: [Range], side: Side) -> Map<Text, Runs> {
  claim indexes(result, ranges, side)

  groups = runs_by_street(ranges, side)
  var streets = Map<Text, Runs>()
  for street, group in groups {
    invariant every name, line in streets {
      groups.get(name) is some(given) and line.is_made_of(given)
    }

    invariant every name, _ in groups { _rest.has(name) or streets.has(name) }

    streets[street] = Runs.of(group)
  }

  streets
}

fn run_of(block: Block, owner: Size) -> Run { Run { low: block.low, high: block.high, owner } }

fn runs_by_street(ranges: [Range], side: Side) -> Map<Text, List<Run>> {
  claim every street, group in result {
    every run in group {
      ranges.get(run.owner) is some(range)
        and range.block.street == street
        and range.block.sides.has(side)
        and run == run_of(range.block, run.owner)
    }
  }

  claim every owner, range in ranges { is_grouped(result, range.block, owner, side) }

  var groups = Map<Text, List<Run>>()
  for owner, range in ranges {
    invariant every done in 0..owner { is_grouped(groups, ranges[done].block, done, side) }

    if range.block.sides.has(side) {
      groups.get_or_insert(range.block.street, []).push(run_of(range.block, owner))
    }
  }

  groups
}

spec fn is_grouped(groups: Map<Text, List<Run>>, block: Block, owner: Size, side: Side) -> Bool {
  if block.sides.has(side) {
    groups.get(block.street) is some(group) and group.has(run_of(block, owner))
  }
}

// Addresses that all have the same owner, or that all have none.
pub data Piece { block: Block, owner: Size? }

pub fn Index.zone_of(self, piece: Piece) -> Zone? { @ranges[try piece.owner].zone }

// Whether this piece is a part of `whole`, starts at a real address, and names the right owner.
pub spec fn Index.is_piece_of(self, piece: Piece, whole: Block) -> Bool {
  piece.block.has(piece.block.first()) and every address: Address {
    if piece.block.has(address) { whole.has(address) and @owner_of(address) == piece.owner }
  }
}

// Cuts a block wherever the owner of its addresses changes.
pub fn Index.split(self, block: Block) -> List<Piece> {
  claim every piece in result { @is_piece_of(piece, block) }
  claim every address: Address {
    if block.has(address) {
      any piece in result { piece.block.has(address) }
    }
  }

  halves = (@split_side(block, :odd) + @split_side(block, :even)).sorted_by(half => half.block.low)
  var pieces = List<Piece>()
  for at, half in halves {
    invariant every done in halves[..at] {
      every address: Address {
        if done.block.has(address) {
          any piece in pieces { piece.block.has(address) }
        }
      }
    }

    if pieces.last() is some(last)
        and last.owner == half.owner
        and last.block.joined(half.block) is some(both) {
      pieces[pieces.size - 1].block = both
    } else {
      pieces.push(half)
    }
  }

  pieces
}

// The parts of a block that no indexed range has.
pub fn Index.gaps_in(self, block: Block) -> List<Block> {
  claim every gap in result { gap.has(gap.first()) }
  claim every address: Address {
    (any gap in result { gap.has(address) })
      == (block.has(address) and not covers(@ranges, address))
  }

  @split(block).filter(piece => piece.owner is none).map(piece => piece.block)
}

// The parts of a block that an indexed range has.
pub fn Index.overlaps_in(self, block: Block) -> List<Block> {
  claim every part in result { part.has(part.first()) }
  claim every address: Address {
    (any part in result { part.has(address) }) == (block.has(address) and covers(@ranges, address))
  }

  @split(block).filter(piece => piece.owner is not none).map(piece => piece.block)
}

// What's left of these ranges without the indexed addresses.
pub fn Index.subtract_from(self, ranges: [Range]) -> List<Range> {
  claim @is_remainder(result, ranges)

  var left = List<Range>()
  for range in ranges {
    left += @gaps_in(range.block).map(block => Range { block, zone: range.zone })
  }

  left
}

// The parts of these ranges that have indexed addresses.
pub fn Index.select_from(self, ranges: [Range]) -> List<Range> {
  claim every address: Address {
    every zone: Zone {
      routes(result, address, zone) == (routes(ranges, address, zone) and covers(@ranges, address))
    }
  }

  if @ranges.is_empty() { return [] }
  var found = List<Range>()
  for range in ranges {
    found += @overlaps_in(range.block).map(block => Range { block, zone: range.zone })
  }

  found
}

pub spec fn Index.is_remainder(self, left: [Range], whole: [Range]) -> Bool {
  every address: Address {
    every zone: Zone {
      routes(left, address, zone) == (routes(whole, address, zone) and not covers(@ranges, address))
    }
  }
}

fn Index.split_side(self, block: Block, side: Side) -> List<Piece> {
  claim every piece in result { @is_piece_of(piece, block) }
  claim every address: Address {
    if block.has(address) and side_of(address.number) == side {
      any piece in result { piece.block.has(address) }
    }
  }

  if not block.sides.has(side) { return [] }
  line = match side {
    :odd => @odd.get(block.street)
    :even => @even.get(block.street)
  }

  var pieces = List<Piece>()
  var low: Int = if side_of(block.low) == side { block.low } else { block.low + 1 }
  while low <= block.high {
    invariant block.low <= low and side_of(low) == side

    // The pieces so far hold every house of this side that's below `low`.
    invariant every address: Address {
      if block.has(address) and side_of(address.number) == side and address.number < low {
        any piece in pieces { piece.block.has(address) }
      }
    }

    stretch = match line {
      some(found) => found.stretch_from(low, block.high)
      none => runs.Stretch { high: block.high, owner: none }
    }

    high = if side_of(stretch.high) == side { stretch.high } else { stretch.high - 1 }
    part = Block { street: block.street, low, high, sides: Sides.only(side) }
    pieces.push(Piece { block: part, owner: stretch.owner })
    low = high + 2
  }

  pieces
}
