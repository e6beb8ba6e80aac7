// Checks that no moved or renamed house would share its address with another house of the old
// guide.
import ./addresses { Address, Block, Range, covers }
import ./batch { Batch }
import ./faults { Rejection }
import ./guide { Guide }
import ./index { Index }
import ./moving { Move }

pub spec fn is_avoided(current: Guide, changes: Batch) -> Bool {
  (every move in changes.moves() { has_room(current, changes, move) })
    and current.towns.get(changes.header.town) is some(sender)
    and merges_no_houses(sender.routing.ranges, changes)
}

// Houses that are neither moved nor retired still differ, under their streets' new names.
pub spec fn merges_no_houses(ranges: [Range], changes: Batch) -> Bool {
  every a: Address {
    every b: Address {
      if stays(ranges, changes, a)
          and stays(ranges, changes, b)
          and changes.new_address(a) == changes.new_address(b) {
        a == b
      }
    }
  }
}

pub spec fn stays(ranges: [Range], changes: Batch, address: Address) -> Bool {
  covers(ranges, address) and not changes.vacates(address)
}

pub spec fn has_room(current: Guide, changes: Batch, move: Move) -> Bool {
  every address: Address {
    if move.fills(address) {
      not has_resident(current, changes, move.town, address) and every other in changes.moves() {
        if other.town == move.town and other.fills(address) { other == move }
      }
    }
  }
}

// Whether a house that's neither moved nor retired ends up at this address. A deleted one counts.
pub spec fn has_resident(current: Guide, changes: Batch, town: Text, address: Address) -> Bool {
  known = current.towns.get(town) else return false
  if town != changes.header.town { return covers(known.routing.ranges, address) }
  any former: Address {
    stays(known.routing.ranges, changes, former) and changes.new_address(former) == address
  }
}

pub fn check(current: Guide, changes: Batch) {
  claim succeeds == is_avoided(current, changes)

  var found = List<Rejection>()
  by_town = changes.moves_by_town()
  for town, moves in by_town {
    invariant found.is_empty()
      == every move in changes.moves() { _rest.has(move.town) or has_room(current, changes, move) }

    staying = residents(current, changes, town)
    prove changes.sends_just(moves, town)
    prove every move in moves {
      fits_among(move, moves, staying) == has_room(current, changes, move)
    }

    found += find_shared(moves, staying)
  }

  faults.reject_if_any(found + find_merged(current, changes))
}

fn residents(current: Guide, changes: Batch, town: Text) -> List<Range> {
  claim every address: Address {
    covers(result, address) == has_resident(current, changes, town, address)
  }

  ranges = current.towns[town].routing.ranges
  if town != changes.header.town { return ranges }
  staying = changes.left_behind(ranges)
  renamed = staying.map(range => Range { ..range, block: changes.renamed(range.block) })
  prove every address: Address {
    covers(renamed, address) == has_resident(current, changes, town, address)
  }

  renamed
}

// Gives one rejection for each of a town's moves that meets a resident or another move.
fn find_shared(moves: [Move], staying: [Range]) -> List<Rejection> {
  spec all_fit = every move in moves { fits_among(move, moves, staying) }
  claim result.is_empty() == all_fit

  occupied = Index.of(staying)
  arriving = Index.of(moves.map(move => move.arrival()))
  var by_line = Map<Size, Rejection>()
  for at, move in moves {
    invariant if all_fit { by_line.is_empty() }
    invariant if by_line.is_empty() {
      every done in 0..at {
        is_free(arriving.ranges[done].block, staying)
          and owns(moves[done], arriving.ranges[done].block, arriving, moves)
      }
    }

    block = arriving.ranges[at].block
    if occupied.overlaps_in(block).first() is some(shared) {
      by_line[move.line] = rejection(move.line, move.town, shared, a_resident)
    }

    // An overlap's owner doesn't see it in its own pieces, so both moves are blamed here.
    spec was_clear = by_line.is_empty()
    pieces = arriving.split(block)
    for count, piece in pieces {
      invariant if all_fit { by_line.is_empty() }
      invariant if by_line.is_empty() {
        was_clear and every done in pieces[..count] { owns(move, done.block, arriving, moves) }
      }

      other = moves[piece.owner else panic("every address of an indexed range has an owner")]
      if other != move {
        blame_once(edit by_line, move, piece.block, other)
        blame_once(edit by_line, other, piece.block, move)
      }
    }
  }

  by_line.values()
}

spec fn fits_among(move: Move, moves: [Move], staying: [Range]) -> Bool {
  every address: Address {
    if move.fills(address) {
      not covers(staying, address) and every other in moves {
        if other.fills(address) { other == move }
      }
    }
  }
}

spec fn is_free(block: Block, staying: [Range]) -> Bool {
  every address: Address {
    if block.has(address) { not covers(staying, address) }
  }
}

spec fn owns(move: Move, block: Block, arriving: Index, moves: [Move]) -> Bool {
  every address: Address {
    if block.has(address) {
      arriving.owner_of(address) is some(owner) and moves.get(owner) == move
    }
  }
}

fn blame_once(edit by_line: Map<Size, Rejection>, move: Move, shared: Block, other: Move) {
  if not by_line.has(move.line) {
    by_line[move.line] =
      rejection(move.line, move.town, shared, "a house that line {other.line} moves")
  }
}

// Gives one rejection for each renaming whose houses meet another street's, or a move's.
fn find_merged(current: Guide, changes: Batch) -> List<Rejection> {
  if changes.renamings.is_empty() { return [] }
  sender = changes.header.town

  // A renamed house can only meet another under one of the new names.
  names = changes.new_names()
  ranges = current.towns[sender].routing.ranges
  staying =
    changes.left_behind(ranges.filter(range => names.has(changes.new_name(range.block.street))))
  occupied = Index.of(staying.map(range => Range { ..range, block: changes.renamed(range.block) }))
  moves = changes.moves().filter(move => move.town == sender)
  arriving = Index.of(moves.map(move => move.arrival()))
  var by_line = Map<Size, Rejection>()
  for at, range in staying {
    street = range.block.street
    block = occupied.ranges[at].block
    for piece in occupied.split(block) {
      owner = piece.owner else panic("every address of an indexed range has an owner")
      other = staying[owner].block.street
      if other != street {
        blame_renaming(edit by_line, changes, street, piece.block, a_house_on(other, changes))
        blame_renaming(edit by_line, changes, other, piece.block, a_house_on(street, changes))
      }
    }

    for piece in arriving.split(block) {
      if piece.owner is some(owner) {
        blame_renaming(
          edit by_line,
          changes,
          street,
          piece.block,
          "a house that line {moves[owner].line} moves",
        )
      }
    }
  }

  by_line.values()
}

// The N line that gives this street another name, if any does.
fn renaming_line(street: Text, changes: Batch) -> Size? {
  renaming = try changes.renamings.get(street)
  if renaming.to == street { none } else { renaming.line }
}

fn blame_renaming(
  edit by_line: Map<Size, Rejection>,
  changes: Batch,
  street: Text,
  shared: Block,
  other: Str,
) {
  if renaming_line(street, changes) is some(line) and not by_line.has(line) {
    by_line[line] = rejection(line, changes.header.town, shared, other)
  }
}

fn a_house_on(street: Text, changes: Batch) -> Text {
  if renaming_line(street, changes) is some(line) {
    "a house that line {line} renames"
  } else {
    a_resident
  }
}

const a_resident = "a house that isn't moved or retired"

fn rejection(line: Size, town: Str, shared: Block, other: Str) -> Rejection {
  Rejection(line, :shared_address, "{shared} in {town} would be shared with {other}")
}
