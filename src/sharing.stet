// Checks that no moved house would share its address with another house of the old guide.
import ./addresses { Address, Block, Range, covers }
import ./batch { Batch }
import ./faults { Rejection }
import ./guide { Guide }
import ./index { Index }
import ./moving { Move }

pub spec fn is_avoided(current: Guide, changes: Batch) -> Bool {
  every move in changes.moves() { has_room(current, changes, move) }
}

pub spec fn has_room(current: Guide, changes: Batch, move: Move) -> Bool {
  every address: Address {
    if move.fills(address) {
      not has_resident(current, changes, move.town, address) and every other in changes.moves() {
        if other.town == move.town and other.fills(address) { other == move }
      }
    }
  }
}

// Whether a house that's neither moved nor retired ends up at this address. A deleted one counts.
pub spec fn has_resident(current: Guide, changes: Batch, town: Text, address: Address) -> Bool {
  known = current.towns.get(town) else return false
  if town != changes.header.town { return covers(known.routing.ranges, address) }
  any former: Address {
    covers(known.routing.ranges, former)
      and not changes.vacates(former)
      and changes.new_address(former) == address
  }
}

pub fn check(current: Guide, changes: Batch) {
  claim succeeds == is_avoided(current, changes)

  var found = List<Rejection>()
  by_town = changes.moves_by_town()
  for town, moves in by_town {
    invariant found.is_empty()
      == every move in changes.moves() { _rest.has(move.town) or has_room(current, changes, move) }

    staying = residents(current, changes, town)
    prove changes.sends_just(moves, town)
    prove every move in moves {
      fits_among(move, moves, staying) == has_room(current, changes, move)
    }

    found += find_shared(moves, staying)
  }

  faults.reject_if_any(found)
}

fn residents(current: Guide, changes: Batch, town: Text) -> List<Range> {
  claim every address: Address {
    covers(result, address) == has_resident(current, changes, town, address)
  }

  ranges = current.towns[town].routing.ranges
  if town != changes.header.town { return ranges }
  staying = changes.left_behind(ranges)
  renamed = staying.map(range => Range { ..range, block: changes.renamed(range.block) })
  prove every address: Address {
    covers(renamed, address) == has_resident(current, changes, town, address)
  }

  renamed
}

// Gives one rejection for each of a town's moves that meets a resident or another move.
fn find_shared(moves: [Move], staying: [Range]) -> List<Rejection> {
  spec all_fit = every move in moves { fits_among(move, moves, staying) }
  claim result.is_empty() == all_fit

  occupied = Index.of(staying)
  arriving = Index.of(moves.map(move => move.arrival()))
  var by_line = Map<Size, Rejection>()
  for at, move in moves {
    invariant if all_fit { by_line.is_empty() }
    invariant if by_line.is_empty() {
      every done in 0..at {
        is_free(arriving.ranges[done].block, staying)
          and owns(moves[done], arriving.ranges[done].block, arriving, moves)
      }
    }

    block = arriving.ranges[at].block
    if occupied.overlaps_in(block).first() is some(shared) {
      by_line[move.line] = rejection(move, shared, "a house that isn't moved or retired")
    }

    // An overlap's owner doesn't see it in its own pieces, so both moves are blamed here.
    spec was_clear = by_line.is_empty()
    pieces = arriving.split(block)
    for count, piece in pieces {
      invariant if all_fit { by_line.is_empty() }
      invariant if by_line.is_empty() {
        was_clear and every done in pieces[..count] { owns(move, done.block, arriving, moves) }
      }

      other = moves[piece.owner else panic("every address of an indexed range has an owner")]
      if other != move {
        blame_once(edit by_line, move, piece.block, other)
        blame_once(edit by_line, other, piece.block, move)
      }
    }
  }

  by_line.values()
}

spec fn fits_among(move: Move, moves: [Move], staying: [Range]) -> Bool {
  every address: Address {
    if move.fills(address) {
      not covers(staying, address) and every other in moves {
        if other.fills(address) { other == move }
      }
    }
  }
}

spec fn is_free(block: Block, staying: [Range]) -> Bool {
  every address: Address {
    if block.has(address) { not covers(staying, address) }
  }
}

spec fn owns(move: Move, block: Block, arriving: Index, moves: [Move]) -> Bool {
  every address: Address {
    if block.has(address) {
      arriving.owner_of(address) is some(owner) and moves.get(owner) == move
    }
  }
}

fn blame_once(edit by_line: Map<Size, Rejection>, move: Move, shared: Block, other: Move) {
  if not by_line.has(move.line) {
    by_line[move.line] = rejection(move, shared, "a house that line {other.line} moves")
  }
}

fn rejection(move: Move, shared: Block, other: Str) -> Rejection {
  Rejection(move.line, :shared_address, "{shared} in {move.town} would be shared with {other}")
}
