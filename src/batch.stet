// A town's numbered batch of changes, and what they ask for. batch_reader.stet reads its file.
import ./addresses { Address, Block, Range, Zone, covers, routes }
import ./guide { BatchNumber }
import ./index { Index }
import ./layout { Entry }
import ./moving { Destination, Move }

pub data Header { line: Size, town: Text, number: BatchNumber }
pub data Insertion { line: Size, range: Range }

// What becomes of a removed range. Only a retired one may be left with no zone.
pub type Fate =
  | deleted
  | retired
  | moved(Destination, town: Text?)  // With no town, it stays in the sender's.

pub data Removal { line: Size, range: Range, fate: Fate }
pub data Renaming { line: Size, from: Text, to: Text }
pub data ZoneLine { line: Size, zone: Zone, center: Text }

pub data Batch {
  header: Header,
  insertions: List<Insertion> = [],
  removals: List<Removal> = [],
  renamings: Map<Text, Renaming> = Map(),  // by the street's old name
  zone_lines: List<ZoneLine> = [],
}

pub fn Batch.new_name(self, street: Str) -> Text {
  // A renamed street takes the name that its own renaming gives, even if that name is renamed too.
  claim every from, renaming in @renamings {
    if from == street { result == renaming.to }
  }

  // No other street's name changes.
  claim result == street or @renamings.has(street)

  if @renamings.get(street) is some(renaming) { renaming.to } else { street }
}

pub fn Batch.new_names(self) -> Set<Text> { Set.of(@renamings.map((_, renaming) => renaming.to)) }

pub fn Batch.renamed(self, range: Range) -> Range {
  // A renaming neither drops a house nor adds one, and leaves them in their zone.
  claim result.zone == range.zone
  claim every address: Address {
    result.block.has(address)
      == (address.street == @new_name(range.block.street)
        and range.block.has(Address { ..address, street: range.block.street }))
  }

  Range { ..range, block: Block { ..range.block, street: @new_name(range.block.street) } }
}

pub fn Batch.moves(self) -> List<Move> {
  claim every move: Move {
    result.has(move) == any each in @removals {
      each.fate is :moved(to, town)
        and (each.line, each.range, to) == (move.line, move.range, move.to)
        and move.town == (town else @header.town)
    }
  }

  @removals.filter_map(removal => removal.as_move(@header.town))
}

// The moves that go to each town.
pub fn Batch.moves_by_town(self) -> Map<Text, List<Move>> {
  claim every move in @moves() { result.has(move.town) }
  claim every town, moves in result { moves.size > 0 and @sends_just(moves, town) }

  @moves().group_by(move => move.town)
}

pub spec fn Batch.sends_just(self, moves: [Move], town: Text) -> Bool {
  every move: Move {
    moves.has(move) == (@moves().has(move) and move.town == town)
  }
}

pub fn Removal.as_move(self, sender: Text) -> Move? {
  :moved(to, town) = @fate else return none
  Move { line: @line, range: @range, to, town: town else sender }
}

pub spec fn Batch.new_address(self, address: Address) -> Address {
  Address { ..address, street: @new_name(address.street) }
}

pub spec fn Batch.inserts(self, address: Address, zone: Int) -> Bool {
  any insertion in @insertions {
    insertion.range.block.has(address) and insertion.range.zone == zone
  }
}

pub spec fn Batch.brings(self, town: Text, address: Address, zone: Int) -> Bool {
  any move in @moves() {
    move.town == town and move.fills(address) and move.to.zone == zone
  }
}

pub spec fn Batch.gives_center(self, zone: Zone, center: Text) -> Bool {
  any zone_line in @zone_lines { zone_line.zone == zone and zone_line.center == center }
}

pub spec fn Batch.removes(self, address: Address) -> Bool {
  any removal in @removals { removal.range.block.has(address) }
}

// Whether the address's house is retired or moved. A deleted one stays, and has to be covered
// again.
pub spec fn Batch.vacates(self, address: Address) -> Bool {
  any removal in @removals {
    removal.fate is not :deleted and removal.range.block.has(address)
  }
}

// What's left of the sender's ranges without the retired and the moved houses.
pub fn Batch.left_behind(self, ranges: [Range]) -> List<Range> {
  claim every address: Address {
    every zone: Zone {
      routes(result, address, zone) == (routes(ranges, address, zone) and not @vacates(address))
    }
  }

  claim every address: Address {
    covers(result, address) == (covers(ranges, address) and not @vacates(address))
  }

  vacated = @removals.filter(removal => removal.fate is not :deleted).map(removal => removal.range)
  left = Index.of(vacated).subtract_from(ranges)
  prove every address: Address {
    covers(left, address) == (covers(ranges, address) and not @vacates(address))
  } by {
    if ranges.first_where(range => range.block.has(address)) is some(range) {
      prove routes(ranges, address, range.zone)
    }

    if left.first_where(range => range.block.has(address)) is some(range) {
      prove routes(left, address, range.zone)
    }
  }

  left
}

// Whether the batch has these lines' header, each of their changes, and no other change.
pub spec fn Batch.is_stated_by(self, entries: [Entry]) -> Bool {
  entries.first() == Entry.header(@header.town, @header.number)
    and (every range: Range {
      entries.has(:insertion(range)) == any each in @insertions { each.range == range }
    })
    and (every range: Range {
      entries.has(:deletion(range))
        == any each in @removals { each.fate is :deleted and each.range == range }
    })
    and (every range: Range {
      entries.has(:retirement(range))
        == any each in @removals { each.fate is :retired and each.range == range }
    })
    and (every range: Range {
      every to: Destination {
        every town: Text? {
          entries.has(:move(range, to, town))
            == any each in @removals { each.fate == :moved(to, town) and each.range == range }
        }
      }
    })
    and (every zone: Zone {
      every center: Text {
        entries.has(:zone(zone, center)) == @gives_center(zone, center)
      }
    })
    and every from: Text {
      every to: Text {
        entries.has(:renaming(from, to)) == (@renamings.get(from)?.to == to)
      }
    }
}
