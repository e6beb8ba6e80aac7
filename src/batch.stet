// A town's numbered batch of changes, and what they ask for. batch_reader.stet reads its file.
import ./addresses { Address, Block, Range, Zone, covers, routes }
import ./guide { BatchNumber }
import ./index { Index }
import ./layout { Entry }
import ./moving { Move }

pub data Header { line: Size, town: Text, number: BatchNumber }
pub data RangeLine { line: Size, range: Range }
pub data Renaming { line: Size, from: Text, to: Text }
pub data ZoneLine { line: Size, zone: Zone, center: Text }

pub data Batch {
  header: Header,
  insertions: List<RangeLine> = [],
  deletions: List<RangeLine> = [],    // These have to be covered again.
  retirements: List<RangeLine> = [],  // These may be left with no zone.
  moves: List<Move> = [],
  renamings: Map<Text, Renaming> = Map(),  // by the street's old name
  zone_lines: List<ZoneLine> = [],
}

pub fn Batch.new_name(self, street: Str) -> Text {
  // A renamed street takes the name that its own renaming gives, even if that name is renamed too.
  claim every from, renaming in @renamings {
    if from == street { result == renaming.to }
  }

  // No other street's name changes.
  claim result == street or @renamings.has(street)

  if @renamings.get(street) is some(renaming) { renaming.to } else { street }
}

pub fn Batch.new_names(self) -> Set<Text> { Set.of(@renamings.map((_, renaming) => renaming.to)) }

pub fn Batch.renamed(self, range: Range) -> Range {
  // A renaming neither drops a house nor adds one, and leaves them in their zone.
  claim result.zone == range.zone
  claim every address: Address {
    result.block.has(address)
      == (address.street == @new_name(range.block.street)
        and range.block.has(Address { ..address, street: range.block.street }))
  }

  Range { ..range, block: Block { ..range.block, street: @new_name(range.block.street) } }
}

// The moves whose houses stay in the sender's town.
pub fn Batch.local_moves(self) -> List<Move> { @moves.filter(move => move.town == @header.town) }

// The moves that go to each town.
pub fn Batch.moves_by_town(self) -> Map<Text, List<Move>> {
  claim every move in @moves { result.has(move.town) }
  claim every town, moves in result { moves.size > 0 and @sends_just(moves, town) }

  @moves.group_by(move => move.town)
}

pub spec fn Batch.sends_just(self, moves: [Move], town: Text) -> Bool {
  every move: Move { moves.has(move) == (@moves.has(move) and move.town == town) }
}

pub spec fn Batch.new_address(self, address: Address) -> Address {
  Address { ..address, street: @new_name(address.street) }
}

pub spec fn Batch.inserts(self, address: Address, zone: Int) -> Bool {
  any insertion in @insertions {
    insertion.range.block.has(address) and insertion.range.zone == zone
  }
}

pub spec fn Batch.brings(self, town: Text, address: Address, zone: Int) -> Bool {
  any move in @moves {
    move.town == town and move.fills(address) and move.to.zone == zone
  }
}

pub spec fn Batch.gives_center(self, zone: Zone, center: Text) -> Bool {
  any zone_line in @zone_lines { zone_line.zone == zone and zone_line.center == center }
}

pub spec fn Batch.removes(self, address: Address) -> Bool {
  @vacates(address) or any deletion in @deletions { deletion.range.block.has(address) }
}

// Whether the address's house is retired or moved. A deleted one stays, and has to be covered
// again.
pub spec fn Batch.vacates(self, address: Address) -> Bool {
  (any retirement in @retirements { retirement.range.block.has(address) })
    or any move in @moves { move.range.block.has(address) }
}

pub fn Batch.vacated(self) -> List<Range> {
  claim every address: Address { covers(result, address) == @vacates(address) }

  @retirements.map(retirement => retirement.range) + @moves.map(move => move.range)
}

// What's left of the sender's ranges without the retired and the moved houses.
pub fn Batch.left_behind(self, ranges: [Range]) -> List<Range> {
  claim every address: Address {
    every zone: Zone {
      routes(result, address, zone) == (routes(ranges, address, zone) and not @vacates(address))
    }
  }

  claim every address: Address {
    covers(result, address) == (covers(ranges, address) and not @vacates(address))
  }

  left = Index.of(@vacated()).subtract_from(ranges)
  prove every address: Address {
    covers(left, address) == (covers(ranges, address) and not @vacates(address))
  } by {
    if left.first_where(range => range.block.has(address)) is some(range) {
      prove routes(left, address, range.zone)
    }
  }

  left
}

// Whether the batch has these lines' header, each of their changes, and no other change.
pub spec fn Batch.is_stated_by(self, entries: [Entry]) -> Bool {
  entries.first() == Entry.header(@header.town, @header.number)
    and (every range: Range {
      entries.has(:insertion(range)) == any each in @insertions { each.range == range }
    })
    and (every range: Range {
      entries.has(:deletion(range)) == any each in @deletions { each.range == range }
    })
    and (every range: Range {
      entries.has(:retirement(range)) == any each in @retirements { each.range == range }
    })
    and (every entry in entries {
      if entry is :move(_, _, _) {
        any move in @moves { states(entry, @header.town, move) }
      }
    })
    and (every move in @moves {
      any entry in entries { states(entry, @header.town, move) }
    })
    and (every zone: Zone {
      every center: Text {
        entries.has(:zone(zone, center)) == @gives_center(zone, center)
      }
    })
    and every from: Text {
      every to: Text {
        entries.has(:renaming(from, to)) == (@renamings.get(from)?.to == to)
      }
    }
}

// Whether this is the move's M line. One with no town is for the sender's own.
pub spec fn states(line: Entry, sender: Text, move: Move) -> Bool {
  line is :move(range, to, town)
    and move.range == range
    and move.to == to
    and move.town == (town else sender)
}
