// A town's numbered batch of changes: a header, the changes, and a trailer that counts them.
part proofs/batch

import ./addresses { Address, Block, Range, Zone, covers, routes }
import ./columns
import ./faults { Fault, Rejected, Rejection }
import ./guide { BatchNumber }
import ./index { Index }
import ./layout { Entry }
import ./moving { Destination, Move }
import ./names

pub data Header { line: Size, town: Text, number: BatchNumber }
pub data Insertion { line: Size, range: Range }

// What becomes of a removed range. Only a retired one may be left with no zone.
pub type Fate =
  | deleted
  | retired
  | moved(Destination, town: Text?)  // With no town, it stays in the sender's.

pub data Removal { line: Size, range: Range, fate: Fate }
pub data Renaming { line: Size, from: Text, to: Text }
pub data Listing { line: Size, zone: Zone, center: Text }
data Trailer { line: Size, number: BatchNumber, count: Size }

pub data Batch {
  header: Header,
  insertions: List<Insertion> = [],
  removals: List<Removal> = [],
  renamings: Map<Text, Renaming> = Map(),  // by the street's old name
  listings: List<Listing> = [],            // the Z lines
}

pub fn Batch.new_name(self, street: Str) -> Text {
  // A renamed street takes the name that its own renaming gives, even if that name is renamed too.
  claim every from, renaming in @renamings {
    if from == street { result == renaming.to }
  }

  // No other street's name changes.
  claim result == street or @renamings.has(street)

  if @renamings.get(street) is some(renaming) { renaming.to } else { street }
}

pub fn Batch.new_names(self) -> Set<Text> { Set.of(@renamings.map((_, renaming) => renaming.to)) }

pub fn Batch.renamed(self, block: Block) -> Block {
  // A renaming neither drops a house nor adds one.
  claim every address: Address {
    result.has(address)
      == (address.street == @new_name(block.street)
        and block.has(Address { ..address, street: block.street }))
  }

  Block { ..block, street: @new_name(block.street) }
}

pub fn Batch.moves(self) -> List<Move> {
  claim every move: Move {
    result.has(move) == any each in @removals {
      each.fate is :moved(to, town)
        and (each.line, each.range, to) == (move.line, move.range, move.to)
        and move.town == (town else @header.town)
    }
  }

  @removals.filter_map(removal => removal.as_move(@header.town))
}

// The moves that go to each town.
pub fn Batch.moves_by_town(self) -> Map<Text, List<Move>> {
  claim every move in @moves() { result.has(move.town) }
  claim every town, moves in result { moves.size > 0 and @sends_just(moves, town) }

  @moves().group_by(move => move.town)
}

pub spec fn Batch.sends_just(self, moves: [Move], town: Text) -> Bool {
  every move: Move {
    moves.has(move) == (@moves().has(move) and move.town == town)
  }
}

pub fn Removal.as_move(self, sender: Text) -> Move? {
  :moved(to, town) = @fate else return none
  Move { line: @line, range: @range, to, town: town else sender }
}

pub spec fn Batch.new_address(self, address: Address) -> Address {
  Address { ..address, street: @new_name(address.street) }
}

pub spec fn Batch.inserts(self, address: Address, zone: Int) -> Bool {
  any insertion in @insertions {
    insertion.range.block.has(address) and insertion.range.zone == zone
  }
}

pub spec fn Batch.brings(self, town: Text, address: Address, zone: Int) -> Bool {
  any move in @moves() {
    move.town == town and move.fills(address) and move.to.zone == zone
  }
}

pub spec fn Batch.lists(self, zone: Zone, center: Text) -> Bool {
  any listing in @listings { listing.zone == zone and listing.center == center }
}

pub spec fn Batch.removes(self, address: Address) -> Bool {
  any removal in @removals { removal.range.block.has(address) }
}

// Whether the address's house is retired or moved. A deleted one stays, and has to be covered
// again.
pub spec fn Batch.vacates(self, address: Address) -> Bool {
  any removal in @removals {
    removal.fate is not :deleted and removal.range.block.has(address)
  }
}

// What's left of the sender's ranges without the retired and the moved houses.
pub fn Batch.left_behind(self, ranges: [Range]) -> List<Range> {
  claim every address: Address {
    every zone: Zone {
      routes(result, address, zone) == (routes(ranges, address, zone) and not @vacates(address))
    }
  }

  claim every address: Address {
    covers(result, address) == (covers(ranges, address) and not @vacates(address))
  }

  vacated = @removals.filter(removal => removal.fate is not :deleted).map(removal => removal.range)
  left = Index.of(vacated).subtract_from(ranges)
  prove every address: Address {
    covers(left, address) == (covers(ranges, address) and not @vacates(address))
  } by {
    if ranges.first_where(range => range.block.has(address)) is some(range) {
      prove routes(ranges, address, range.zone)
    }

    if left.first_where(range => range.block.has(address)) is some(range) {
      prove routes(left, address, range.zone)
    }
  }

  left
}

type Record =
  | header(Header)
  | insertion(Insertion)
  | removal(Removal)
  | renaming(Renaming)
  | listing(Listing)
  | trailer(Trailer)

spec fn Record.entry(self) -> Entry {
  match self {
    :header(header) => :header(header.town, header.number)
    :insertion(insertion) => :insertion(insertion.range)
    :removal(removal) => match removal.fate {
      :deleted => :deletion(removal.range)
      :retired => :retirement(removal.range)
      :moved(to, town) => :move(removal.range, to, town)
    }
    :renaming(renaming) => :renaming(renaming.from, renaming.to)
    :listing(listing) => :zone(listing.zone, listing.center)
    :trailer(trailer) => :trailer(trailer.number, trailer.count)
  }
}

// A header, then changes that rename no street twice, then its own trailer, which counts them.
pub spec fn is_whole(entries: [Entry]) -> Bool {
  entries.first() is some(:header(_, number))
    and entries.last() is some(:trailer(repeated, count))
    and repeated == number
    and count == entries.size - 2
    and (every at in 1..entries.size - 1 {
      entries[at] is :insertion(_)
        | :deletion(_)
        | :retirement(_)
        | :move(_, _, _)
        | :renaming(_, _)
        | :zone(_, _)
    })
    and every later in 0..entries.size {
      every earlier in 0..later {
        if entries[earlier] is :renaming(a, _) and entries[later] is :renaming(b, _) { a != b }
      }
    }
}

// Whether the batch has these lines' header, each of their changes, and no other change.
pub spec fn Batch.is_stated_by(self, entries: [Entry]) -> Bool {
  entries.first() == Entry.header(@header.town, @header.number)
    and (every range: Range {
      entries.has(:insertion(range)) == any each in @insertions { each.range == range }
    })
    and (every range: Range {
      entries.has(:deletion(range))
        == any each in @removals { each.fate is :deleted and each.range == range }
    })
    and (every range: Range {
      entries.has(:retirement(range))
        == any each in @removals { each.fate is :retired and each.range == range }
    })
    and (every range: Range {
      every to: Destination {
        every town: Text? {
          entries.has(:move(range, to, town))
            == any each in @removals { each.fate == :moved(to, town) and each.range == range }
        }
      }
    })
    and (every zone: Zone {
      every center: Text { entries.has(:zone(zone, center)) == @lists(zone, center) }
    })
    and every from: Text {
      every to: Text {
        entries.has(:renaming(from, to)) == (@renamings.get(from)?.to == to)
      }
    }
}

pub fn parse(file: [u8]) -> Batch {
  spec entries = layout.entries_in(file)
  claim succeeds == is_whole(entries)
  claim if succeeds { result.is_stated_by(entries) }

  var records = List<Record>(), rejections = List<Rejection>()
  for at, line in columns.lines_of(file) {
    invariant if rejections.is_empty() { records.map(record => record.entry()) == entries[..at] }
    invariant if is_whole(entries) { rejections.is_empty() }

    records.push(parse_record(line)) catch fault {
      rejections.push(Rejection { line: line.number, fault })
    }
  }

  faults.reject_if_any(rejections)
  batch = assemble(records)
  proof is_stated_by_its_records(batch, records)
  batch
}

fn parse_record(source: columns.Line) -> Record {
  spec entry = layout.entry_in(source.bytes)
  claim if succeeds {
    result.entry() == entry
  } else {
    entry is :damaged | :count(_, _) | :town(_, _) | :range(_)
  }

  line = source.number
  record = source.parse((edit fields) => match source.letter() {
    'H' => Record.header(Header { line, town: fields.name(:town), number: fields.number(:batch) })
    'I' => :insertion(Insertion { line, range: fields.range() })
    'D' => :removal(Removal { line, range: fields.range(), fate: :deleted })
    'X' => :removal(Removal { line, range: fields.range(), fate: :retired })
    'M' => :removal(Removal { line, range: fields.range(), fate: parse_move(edit fields) })
    'N' => :renaming(Renaming { line, from: fields.street(), to: parse_new_name(edit fields) })
    'Z' => :listing(Listing { line, zone: fields.number(:zone), center: fields.name(:center) })
    'T' => :trailer(Trailer { line, number: fields.number(:batch), count: fields.number(:count) })
    else => fail Fault(:unknown_record, "a batch's records begin with H, I, D, X, M, N, Z or T")
  })

  // This comes last, so that a line's other faults keep their codes.
  if record is :renaming(renaming) and names.looks_like_range(renaming.to) { fail range_as_name() }

  record
}

// A range's numbers give it away, whatever else is wrong with the columns after them.
fn parse_new_name(edit fields: columns.Fields) -> Text {
  if fields.has_numbers_next() { fail range_as_name() }
  fields.street()
}

fn range_as_name() -> Fault {
  Fault(:range_as_name, "the line looks like a range, which should begin with I, D or X")
}

fn parse_move(edit fields: columns.Fields) -> Fate {
  to = Destination {
    street: fields.street(),
    first: fields.number(:first),
    zone: fields.number(:zone),
  }

  :moved(to, fields.optional_name(:town))
}

// Whether the batch has each change that's among these records, and no other.
spec fn Batch.has_just(self, records: [Record]) -> Bool {
  (every insertion: Insertion {
    @insertions.has(insertion) == records.has(:insertion(insertion))
  })
    and (every removal: Removal { @removals.has(removal) == records.has(:removal(removal)) })
    and (every listing: Listing { @listings.has(listing) == records.has(:listing(listing)) })
    and (every from, renaming in @renamings { renaming.from == from })
    and every renaming: Renaming {
      (@renamings.get(renaming.from) == renaming) == records.has(:renaming(renaming))
    }
}

spec fn Batch.change_count(self) -> Int {
  @insertions.size + @removals.size + @renamings.size + @listings.size
}

fn assemble(records: [Record]) -> Batch {
  // A batch is accepted only if its trailer is its own, and counts the changes that it ends up
  // with.
  claim if succeeds {
    records.last() is some(:trailer(trailer))
      and trailer.number == result.header.number
      and trailer.count == records.size - 2
      and trailer.count == result.change_count()
  }

  claim if succeeds {
    records.first() == :header(result.header) and result.has_just(records)
  }

  spec entries = records.map(record => record.entry())
  claim succeeds == is_whole(entries)

  some(:header(header)) = records.first()
    else fail Rejected.only(faults.whole_file, :no_header, "the batch doesn't begin with a header")
  some(:trailer(trailer)) = records.last()
    else fail Rejected.only(faults.whole_file, :no_trailer, "the batch doesn't end with a trailer")

  changes = records[1..records.size - 1]
  var batch = Batch { header }
  for at, change in changes {
    invariant batch.header == header and at == batch.change_count()

    // No renaming has replaced another, since a second one for a street ends the loop.
    invariant batch.has_just(changes[..at])

    match change {
      :insertion(insertion) => batch.insertions.push(insertion)
      :removal(removal) => batch.removals.push(removal)
      :listing(listing) => batch.listings.push(listing)
      :renaming(renaming) => if batch.renamings.put(renaming.from, renaming) is some(earlier) {
        message = "line {earlier.line} also renames {renaming.from}"
        fail Rejected.only(renaming.line, :renamed_twice, message)
      }
      :header(Header { line, .. }) | :trailer(Trailer { line, .. }) => fail Rejected.only(
        line,
        :misplaced,
        "a file holds one batch, with one header and one trailer",
      )
    }
  }

  if trailer.number != header.number {
    message = "the trailer is for batch {trailer.number}, but this is batch {header.number}"
    fail Rejected.only(trailer.line, :wrong_trailer, message)
  }

  if trailer.count != changes.size {
    message = "the trailer's count is {trailer.count}, but the batch has {changes.size}"
    fail Rejected.only(trailer.line, :wrong_count, message)
  }

  batch
}
