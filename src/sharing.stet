// Checks that no moved or renamed house would share its address with another house of the old
// guide.
part proofs/sharing

import ./addresses { Address, Block, Range, covers }
import ./batch { Batch }
import ./faults { Rejection }
import ./guide { Guide }
import ./index { Index }
import ./moving { Move }

pub spec fn is_avoided(current: Guide, changes: Batch) -> Bool {
  (every move in changes.moves { has_room(current, changes, move) })
    and current.towns.get(changes.header.town) is some(sender)
    and merges_no_houses(sender.routing.ranges, changes)
}

// Houses that are neither moved nor retired still differ, under their streets' new names.
pub spec fn merges_no_houses(ranges: [Range], changes: Batch) -> Bool {
  every a: Address {
    every b: Address {
      if stays(ranges, changes, a)
          and stays(ranges, changes, b)
          and changes.new_address(a) == changes.new_address(b) {
        a == b
      }
    }
  }
}

pub spec fn stays(ranges: [Range], changes: Batch, address: Address) -> Bool {
  covers(ranges, address) and not changes.vacates(address)
}

pub spec fn has_room(current: Guide, changes: Batch, move: Move) -> Bool {
  every address: Address {
    if move.fills(address) {
      not has_resident(current, changes, move.town, address) and every other in changes.moves {
        if other.town == move.town and other.fills(address) { other == move }
      }
    }
  }
}

// Whether a house that's neither moved nor retired ends up at this address. A deleted one counts.
pub spec fn has_resident(current: Guide, changes: Batch, town: Text, address: Address) -> Bool {
  known = current.towns.get(town) else return false
  if town != changes.header.town { return covers(known.routing.ranges, address) }
  any former: Address {
    stays(known.routing.ranges, changes, former) and changes.new_address(former) == address
  }
}

pub fn check(current: Guide, changes: Batch) {
  require current.towns.has(changes.header.town)
  claim succeeds == is_avoided(current, changes)

  // The sender's renamings are checked even if no move stays in its town.
  var by_town = changes.moves_by_town(), found = List<Rejection>()
  if not by_town.has(changes.header.town) { by_town[changes.header.town] = [] }
  for town, moves in by_town {
    invariant found.is_empty()
      == every done, _ in by_town { _rest.has(done) or is_avoided_in(current, changes, done) }

    found += rejections_in(current, changes, town, moves)
  }

  faults.reject_if_any(found)
}

// What brings houses to the addresses where they end up. Those with one source can't meet.
type Source = untouched | renamed(line: Size, old_name: Text) | moved(read Move)

// Houses of the old guide, at the addresses where they end up. Two groups meet if they have an
// address in common, and different sources.
data Group { range: Range, source: Source }

fn rejections_in(current: Guide, changes: Batch, town: Text, moves: [Move]) -> List<Rejection> {
  proved require changes.sends_just(moves, town)
  claim result.is_empty() == is_avoided_in(current, changes, town)

  ranges = current.towns[town].routing.ranges
  is_sender = town == changes.header.town
  new_names = if is_sender { changes.new_names() } else { Set<Text>() }
  staying = if is_sender {
    // Houses can only meet on a street that a renaming or a move brings some to.
    var streets = copy new_names
    streets.extend(moves.map(move => move.to.street))
    residents_on(streets, ranges, changes)
  } else {
    ranges.map(range => Group { range, source: :untouched })
  }

  arriving = moves.map(move => Group { range: move.arrival(), source: :moved(move) })
  prove never_meet(staying, staying) == if is_sender { merges_no_houses(ranges, changes) }
  prove every move in moves {
    every address: Address {
      if move.fills(address) {
        (any group in staying { group.range.block.has(address) })
          == has_resident(current, changes, town, address)
      }
    }
  }

  prove (never_meet(arriving, staying) and never_meet(arriving, arriving))
    == every move in moves { has_room(current, changes, move) }

  find_meetings(town, staying, arriving, new_names)
}

// The sender's houses that are neither moved nor retired, and that end up on these streets.
fn residents_on(streets: Set<Text>, ranges: [Range], changes: Batch) -> List<Group> {
  from changes
  claim are_residents_on(result, streets, ranges, changes)

  nearby = ranges.filter(range => streets.has(changes.new_name(range.block.street)))
  changes.left_behind(nearby).map(range => Group {
    range: changes.renamed(range),
    source: source_of(range.block.street, changes),
  })
}

fn source_of(street: Text, changes: Batch) -> Source {
  match changes.renamings.get(street) {
    some(renaming) if renaming.to != street => :renamed(renaming.line, street)
    else => :untouched
  }
}

// A line's rejection tells the first meeting that's found for it, so the order of these searches
// decides its words. For moves and renamings alike, a house that stays comes before a moved one.
fn find_meetings(
  town: Text,
  staying: [Group],
  arriving: [Group],
  new_names: Set<Text>,
) -> List<Rejection> {
  proved require every group in arriving { group.source is :moved(_) }
  proved require every group in staying {
    group.source is :untouched
      or (group.source is :renamed(_, _) and new_names.has(group.range.block.street))
  }

  claim result.is_empty()
    == (never_meet(arriving, staying)
      and never_meet(arriving, arriving)
      and never_meet(staying, staying))

  (residents, arrivals) = (Occupants.of(staying), Occupants.of(arriving))
  var blame = Blame { town }

  // These find the M lines at fault.
  blame.search(arriving, among: residents)
  blame.search(arriving, among: arrivals)

  // These find the N lines. One that meets only moved houses is told of its last range that does.
  var merging = staying.filter(group => new_names.has(group.range.block.street))
  blame.search(merging, among: residents)
  merging.retain(group => group.source is not :untouched)
  merging.reverse()
  blame.search(merging, among: arrivals)
  blame.by_line.values()
}

// Groups that can be looked up by address.
type Occupants { groups: [Group], index: Index }
  claim @index.ranges == @groups.map(group => group.range)

fn Occupants.of(groups: [Group]) -> Occupants {
  Occupants { groups, index: Index.of(groups.map(group => group.range)) }
}

// The one rejection for each line at fault in a town.
type Blame { town: Text, by_line: Map<Size, Rejection> = Map() }

// Blames each of these groups that meets one of the occupants.
fn Blame.search(edit self, groups: [Group], among: Occupants) {
  spec was_empty = old @by_line.is_empty()
  claim if was_empty and never_meet(groups, among.groups) { @by_line.is_empty() }
  claim if @by_line.is_empty() {
    was_empty and every group in groups { among.allow(group.source, group.range.block) }
  }

  for at, group in groups {
    // No line is blamed without a meeting, and none of the meetings so far was missed.
    invariant if was_empty and never_meet(groups, among.groups) { @by_line.is_empty() }
    invariant if @by_line.is_empty() {
      was_empty and every done in groups[..at] { among.allow(done.source, done.range.block) }
    }

    spec is_clear_so_far = @by_line.is_empty()
    pieces = among.index.split(group.range.block)
    for count, piece in pieces {
      invariant if was_empty and never_meet(groups, among.groups) { @by_line.is_empty() }
      invariant if @by_line.is_empty() {
        is_clear_so_far and every done in pieces[..count] { among.allow(group.source, done.block) }
      }

      owner = piece.owner else continue
      other = among.groups[owner].source
      if other == group.source { continue }
      @add(group.source, piece.block, other)

      // If both are moved, or neither is, they're in one index. The owner's own search then finds
      // only itself at these addresses, so it's blamed from here.
      if (other is :moved(_)) == (group.source is :moved(_)) {
        @add(other, piece.block, group.source)
      }
    }
  }
}

// Ranges that all overlap call this for each pair, and it nearly always returns at once.
inline fn Blame.add(edit self, source: Source, shared: Block, other: Source) {
  claim @by_line.is_empty() == (old @by_line.is_empty() and source is :untouched)

  line = match source {
    :untouched => return
    :renamed(its, _) => its
    :moved(move) => move.line
  }

  if @by_line.has(line) { return }
  house = match other {
    :moved(move) => "a house that line {move.line} moves"
    :renamed(its, _) if source is :renamed(_, _) => "a house that line {its} renames"
    else => "a house that isn't moved or retired"
  }

  @by_line[line] =
    Rejection(line, :shared_address, "{shared} in {@town} would be shared with {house}")
}
