// Reads a batch's file: a header, the changes, and a trailer that counts them.
part proofs/batch_reader

import ./batch { Batch, Header, RangeLine, Renaming, ZoneLine }
import ./columns
import ./faults { Fault, Rejected, Rejection }
import ./guide { BatchNumber }
import ./layout { Entry }
import ./moving { Destination, Move }
import ./names

data Trailer { line: Size, number: BatchNumber, count: Size }

type Record =
  | header(Header)
  | insertion(RangeLine)
  | deletion(RangeLine)
  | retirement(RangeLine)
  | move(RangeLine, Destination, town: Text?)  // A blank town is filled in from the header.
  | renaming(Renaming)
  | zone_line(ZoneLine)
  | trailer(Trailer)

spec fn Record.entry(self) -> Entry {
  match self {
    :header(header) => :header(header.town, header.number)
    :insertion(insertion) => :insertion(insertion.range)
    :deletion(deletion) => :deletion(deletion.range)
    :retirement(retirement) => :retirement(retirement.range)
    :move(from, to, town) => :move(from.range, to, town)
    :renaming(renaming) => :renaming(renaming.from, renaming.to)
    :zone_line(zone_line) => :zone(zone_line.zone, zone_line.center)
    :trailer(trailer) => :trailer(trailer.number, trailer.count)
  }
}

// A header, then changes that rename no street twice, then its own trailer, which counts them.
pub spec fn is_whole(entries: [Entry]) -> Bool {
  entries.first() is some(:header(_, number))
    and entries.last() is some(:trailer(repeated, count))
    and repeated == number
    and count == entries.size - 2
    and (every at in 1..entries.size - 1 {
      entries[at] is :insertion(_)
        | :deletion(_)
        | :retirement(_)
        | :move(_, _, _)
        | :renaming(_, _)
        | :zone(_, _)
    })
    and every later in 0..entries.size {
      every earlier in 0..later {
        if entries[earlier] is :renaming(a, _) and entries[later] is :renaming(b, _) { a != b }
      }
    }
}

pub fn parse(file: [u8]) -> Batch {
  spec entries = layout.entries_in(file)
  claim succeeds == is_whole(entries)
  claim if succeeds { result.is_stated_by(entries) }

  var records = List<Record>(), rejections = List<Rejection>()
  for at, line in columns.lines_of(file) {
    invariant if rejections.is_empty() { records.map(record => record.entry()) == entries[..at] }
    invariant if is_whole(entries) { rejections.is_empty() }

    records.push(parse_record(line)) catch fault {
      rejections.push(Rejection { line: line.number, fault })
    }
  }

  faults.reject_if_any(rejections)
  batch = assemble(records)
  proof is_stated_by_its_records(batch, records)
  batch
}

fn parse_record(source: columns.Line) -> Record {
  spec entry = layout.entry_in(source.bytes)
  claim if succeeds {
    result.entry() == entry
  } else {
    entry is :damaged | :count(_, _) | :town(_, _) | :range(_)
  }

  line = source.number
  source.parse((edit fields) => match source.letter() {
    'H' => Record.header(Header { line, town: fields.name(:town), number: fields.number(:batch) })
    'I' => :insertion(RangeLine { line, range: fields.range() })
    'D' => :deletion(RangeLine { line, range: fields.range() })
    'X' => :retirement(RangeLine { line, range: fields.range() })
    'M' => parse_move(line, edit fields)
    'N' => :renaming(Renaming { line, from: fields.street(), to: parse_new_name(edit fields) })
    'Z' => :zone_line(ZoneLine { line, zone: fields.number(:zone), center: fields.name(:center) })
    'T' => :trailer(Trailer { line, number: fields.number(:batch), count: fields.number(:count) })
    else => fail Fault(:unknown_record, "a batch's records begin with H, I, D, X, M, N, Z or T")
  })
}

// A range with N typed for its letter would rename a whole street, so it's refused on either of two
// signs. Numbers in a range's own columns are enough, whatever follows them. A name that only reads
// as a range is a weaker sign, so the line's other faults are looked for first.
fn parse_new_name(edit fields: columns.Fields) -> Text {
  if not fields.has_numbers_next() {
    name = fields.street()
    fields.check_end()
    if not names.looks_like_range(name) { return name }
  }

  fail Fault(:range_as_name, "the line looks like a range, which should begin with I, D or X")
}

fn parse_move(line: Size, edit fields: columns.Fields) -> Record {
  from = RangeLine { line, range: fields.range() }
  to = Destination {
    street: fields.street(),
    first: fields.number(:first),
    zone: fields.number(:zone),
  }

  :move(from, to, fields.optional_name(:town))
}

// Whether the batch has each change that's among these records, and no other.
spec fn has_just(changes: Batch, records: [Record]) -> Bool {
  (every each: RangeLine {
    changes.insertions.has(each) == records.has(:insertion(each))
  })
    and (every each: RangeLine { changes.deletions.has(each) == records.has(:deletion(each)) })
    and (every each: RangeLine {
      changes.retirements.has(each) == records.has(:retirement(each))
    })
    and (every move: Move {
      changes.moves.has(move) == any record in records { record.is_for(move, changes.header.town) }
    })
    and (every zone_line: ZoneLine {
      changes.zone_lines.has(zone_line) == records.has(:zone_line(zone_line))
    })
    and (every from, renaming in changes.renamings { renaming.from == from })
    and every renaming: Renaming {
      (changes.renamings.get(renaming.from) == renaming) == records.has(:renaming(renaming))
    }
}

spec fn Record.is_for(self, move: Move, sender: Text) -> Bool {
  self is :move(from, _, _) and from.line == move.line and batch.states(@entry(), sender, move)
}

spec fn change_count(changes: Batch) -> Int {
  changes.insertions.size
    + changes.deletions.size
    + changes.retirements.size
    + changes.moves.size
    + changes.renamings.size
    + changes.zone_lines.size
}

fn assemble(records: [Record]) -> Batch {
  // A batch is accepted only if its trailer is its own, and counts the changes that it ends up
  // with.
  claim if succeeds {
    records.last() is some(:trailer(trailer))
      and trailer.number == result.header.number
      and trailer.count == records.size - 2
      and trailer.count == change_count(result)
  }

  claim if succeeds {
    records.first() == :header(result.header) and has_just(result, records)
  }

  spec entries = records.map(record => record.entry())
  claim succeeds == is_whole(entries)

  some(:header(header)) = records.first()
    else fail Rejected.only(faults.whole_file, :no_header, "the batch doesn't begin with a header")
  some(:trailer(trailer)) = records.last()
    else fail Rejected.only(faults.whole_file, :no_trailer, "the batch doesn't end with a trailer")

  changes = records[1..records.size - 1]
  var batch = Batch { header }
  for at, change in changes {
    invariant batch.header == header and at == change_count(batch)

    // No renaming has replaced another, since a second one for a street ends the loop.
    invariant has_just(batch, changes[..at])

    match change {
      :insertion(insertion) => batch.insertions.push(insertion)
      :deletion(deletion) => batch.deletions.push(deletion)
      :retirement(retirement) => batch.retirements.push(retirement)
      :move(from, to, town) => batch.moves.push(Move {
        line: from.line,
        range: from.range,
        to,
        town: town else header.town,
      })
      :zone_line(zone_line) => batch.zone_lines.push(zone_line)
      :renaming(renaming) => if batch.renamings.put(renaming.from, renaming) is some(earlier) {
        message = "line {earlier.line} also renames {renaming.from}"
        fail Rejected.only(renaming.line, :renamed_twice, message)
      }
      :header(Header { line, .. }) | :trailer(Trailer { line, .. }) => fail Rejected.only(
        line,
        :misplaced,
        "a file holds one batch, with one header and one trailer",
      )
    }
  }

  if trailer.number != header.number {
    message = "the trailer is for batch {trailer.number}, but this is batch {header.number}"
    fail Rejected.only(trailer.line, :wrong_trailer, message)
  }

  if trailer.count != changes.size {
    message = "the trailer's count is {trailer.count}, but the batch has {changes.size}"
    fail Rejected.only(trailer.line, :wrong_count, message)
  }

  batch
}
