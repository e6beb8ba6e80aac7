// Checks that no moved or renamed house would share its address with another house of the old
// guide.
part proofs/sharing

import ./addresses { Address, Block, Range, covers }
import ./batch { Batch }
import ./faults { Rejection }
import ./guide { Guide }
import ./index { Index }
import ./moving { Move }

pub spec fn is_avoided(current: Guide, changes: Batch) -> Bool {
  (every move in changes.moves { has_room(current, changes, move) })
    and current.towns.get(changes.header.town) is some(sender)
    and merges_no_houses(sender.routing.ranges, changes)
}

// Houses that are neither moved nor retired still differ, under their streets' new names.
pub spec fn merges_no_houses(ranges: [Range], changes: Batch) -> Bool {
  every a: Address {
    every b: Address {
      if stays(ranges, changes, a)
          and stays(ranges, changes, b)
          and changes.new_address(a) == changes.new_address(b) {
        a == b
      }
    }
  }
}

pub spec fn stays(ranges: [Range], changes: Batch, address: Address) -> Bool {
  covers(ranges, address) and not changes.vacates(address)
}

pub spec fn has_room(current: Guide, changes: Batch, move: Move) -> Bool {
  every address: Address {
    if move.fills(address) {
      not has_resident(current, changes, move.town, address) and every other in changes.moves {
        if other.town == move.town and other.fills(address) { other == move }
      }
    }
  }
}

// Whether a house that's neither moved nor retired ends up at this address. A deleted one counts.
pub spec fn has_resident(current: Guide, changes: Batch, town: Text, address: Address) -> Bool {
  known = current.towns.get(town) else return false
  if town != changes.header.town { return covers(known.routing.ranges, address) }
  any former: Address {
    stays(known.routing.ranges, changes, former) and changes.new_address(former) == address
  }
}

pub fn check(current: Guide, changes: Batch) {
  require current.towns.has(changes.header.town)
  claim succeeds == is_avoided(current, changes)

  var found = List<Rejection>()
  by_town = changes.moves_by_town()
  for town, moves in by_town {
    invariant found.is_empty()
      == every move in changes.moves { _rest.has(move.town) or has_room(current, changes, move) }

    staying = residents(current, changes, town)
    prove changes.sends_just(moves, town)
    prove every move in moves {
      fits_among(move, moves, staying) == has_room(current, changes, move)
    }

    found += find_shared(moves, staying)
  }

  faults.reject_if_any(found + find_merged(current, changes))
}

fn residents(current: Guide, changes: Batch, town: Text) -> List<Range> {
  claim every address: Address {
    covers(result, address) == has_resident(current, changes, town, address)
  }

  ranges = current.towns[town].routing.ranges
  if town != changes.header.town { return ranges }
  staying = changes.left_behind(ranges)
  renamed = staying.map(range => changes.renamed(range))
  prove every address: Address {
    covers(renamed, address) == has_resident(current, changes, town, address)
  }

  renamed
}

// Gives one rejection for each of a town's moves that meets a resident or another move.
fn find_shared(moves: [Move], staying: [Range]) -> List<Rejection> {
  spec all_fit = every move in moves { fits_among(move, moves, staying) }
  claim result.is_empty() == all_fit

  occupied = Index.of(staying)
  arriving = Index.of(moves.map(move => move.arrival()))
  var by_line = Map<Size, Rejection>()
  for at, move in moves {
    invariant if all_fit { by_line.is_empty() }
    invariant if by_line.is_empty() {
      every done in 0..at {
        is_free(arriving.ranges[done].block, staying)
          and owns(moves[done], arriving.ranges[done].block, arriving, moves)
      }
    }

    block = arriving.ranges[at].block
    if occupied.overlaps_in(block).first() is some(shared) {
      by_line[move.line] = rejection(move.line, move.town, shared, a_resident)
    }

    // An overlap's owner doesn't see it in its own pieces, so both moves are blamed here.
    spec was_clear = by_line.is_empty()
    pieces = arriving.split(block)
    for count, piece in pieces {
      invariant if all_fit { by_line.is_empty() }
      invariant if by_line.is_empty() {
        was_clear and every done in pieces[..count] { owns(move, done.block, arriving, moves) }
      }

      other = moves[piece.owner else panic("every address of an indexed range has an owner")]
      if other != move {
        blame_once(edit by_line, move, piece.block, other)
        blame_once(edit by_line, other, piece.block, move)
      }
    }
  }

  by_line.values()
}

spec fn fits_among(move: Move, moves: [Move], staying: [Range]) -> Bool {
  every address: Address {
    if move.fills(address) {
      not covers(staying, address) and every other in moves {
        if other.fills(address) { other == move }
      }
    }
  }
}

spec fn is_free(block: Block, staying: [Range]) -> Bool {
  every address: Address {
    if block.has(address) { not covers(staying, address) }
  }
}

spec fn owns(move: Move, block: Block, arriving: Index, moves: [Move]) -> Bool {
  every address: Address {
    if block.has(address) {
      arriving.owner_of(address) is some(owner) and moves.get(owner) == move
    }
  }
}

fn blame_once(edit by_line: Map<Size, Rejection>, move: Move, shared: Block, other: Move) {
  if not by_line.has(move.line) {
    by_line[move.line] =
      rejection(move.line, move.town, shared, "a house that line {other.line} moves")
  }
}

// Gives one rejection for each renaming whose houses meet another street's, or a move's.
fn find_merged(current: Guide, changes: Batch) -> List<Rejection> {
  require current.towns.has(changes.header.town)
  claim if result.is_empty() {
    merges_no_houses(current.towns[changes.header.town].routing.ranges, changes)
  }

  claim if is_avoided(current, changes) { result.is_empty() }

  if changes.renamings.is_empty() { return [] }

  // A renamed house can only meet another under one of the new names.
  names = changes.new_names()
  ranges = current.towns[changes.header.town].routing.ranges
  staying =
    changes.left_behind(ranges.filter(range => names.has(changes.new_name(range.block.street))))
  moves = changes.local_moves()
  prove every address: Address {
    covers(staying, address)
      == (stays(ranges, changes, address) and names.has(changes.new_name(address.street)))
  }

  prove if is_avoided(current, changes) { are_clear_of(moves, staying, changes) }

  found = meet_moves(staying, moves, changes) + meet_each_other(staying, changes)
  Map.of(found, each => (each.line, each)).values()
}

fn meet_moves(staying: [Range], moves: [Move], changes: Batch) -> List<Rejection> {
  claim if are_clear_of(moves, staying, changes) { result.is_empty() }

  arriving = Index.of(moves.map(move => move.arrival()))
  prove every range in staying {
    every address: Address {
      if are_clear_of(moves, staying, changes) and changes.renamed(range).block.has(address) {
        not covers(arriving.ranges, address)
      }
    }
  }

  staying.filter_map(range => {
    line = try renaming_line(range.block.street, changes)
    piece =
      try arriving.split(changes.renamed(range).block).first_where(each => each.owner is not none)
    other = moves[try piece.owner]
    rejection(line, changes.header.town, piece.block, "a house that line {other.line} moves")
  })
}

fn meet_each_other(staying: [Range], changes: Batch) -> List<Rejection> {
  claim result.is_empty() == differ_once_renamed(staying, changes)

  occupied = Index.of(staying.map(range => changes.renamed(range)))
  var by_line = Map<Size, Rejection>()
  for at, range in staying {
    invariant if differ_once_renamed(staying, changes) { by_line.is_empty() }
    invariant if by_line.is_empty() {
      every done in 0..at {
        comes_from(staying[done].block.street, occupied.ranges[done].block, occupied, staying)
      }
    }

    street = range.block.street
    spec was_clear = by_line.is_empty()
    pieces = occupied.split(occupied.ranges[at].block)
    for count, piece in pieces {
      invariant if differ_once_renamed(staying, changes) { by_line.is_empty() }
      invariant if by_line.is_empty() {
        was_clear
          and every done in pieces[..count] { comes_from(street, done.block, occupied, staying) }
      }

      owner = piece.owner else panic("every address of an indexed range has an owner")
      other = staying[owner].block.street
      if other != street {
        // Two houses would be at the piece's first address, so at least one of them is renamed.
        prove range.block.has(Address { street, number: piece.block.low })
        prove staying[owner].block.has(Address { street: other, number: piece.block.low })
        blame_renaming(edit by_line, changes, street, piece.block, other)
        blame_renaming(edit by_line, changes, other, piece.block, street)
      }
    }
  }

  by_line.values()
}

// The N line that gives this street another name, if any does.
fn renaming_line(street: Text, changes: Batch) -> Size? {
  renaming = try changes.renamings.get(street)
  if renaming.to == street { none } else { renaming.line }
}

fn blame_renaming(
  edit by_line: Map<Size, Rejection>,
  changes: Batch,
  street: Text,
  shared: Block,
  other: Text,
) {
  claim by_line.is_empty() == (old by_line.is_empty() and changes.new_name(street) == street)

  line = renaming_line(street, changes) else return
  if by_line.has(line) { return }
  house =
    renaming_line(other, changes).map(its => "a house that line {its} renames") else a_resident
  by_line[line] = rejection(line, changes.header.town, shared, house)
}

const a_resident = "a house that isn't moved or retired"

fn rejection(line: Size, town: Str, shared: Block, other: Str) -> Rejection {
  Rejection(line, :shared_address, "{shared} in {town} would be shared with {other}")
}
