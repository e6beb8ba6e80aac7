// Checks that a batch was written for this guide, before its changes are tried.
part proofs/screening

import ./addresses { Address, Block, Range, Zone, max_house_number, routes }
import ./batch { Batch, RangeLine, ZoneLine }
import ./faults { Rejected, Rejection }
import ./guide { Guide }
import ./index { Index }
import ./moving { Move }
import ./routing { Routing }

pub fn check_turn(current: Guide, header: batch.Header) {
  claim succeeds
    == (current.towns.get(header.town) is some(known) and header.number == known.last_batch + 1)

  town = current.towns.get(header.town)
    else fail Rejected.only(header.line, :unknown_town, "{header.town} isn't in the guide")
  if header.number <= town.last_batch {
    message = "the guide is already at batch {town.last_batch} for {header.town}"
    fail Rejected.only(header.line, :already_applied, message)
  }

  if header.number > town.last_batch + 1 {
    message = "batch {town.last_batch + 1} for {header.town} has to come first"
    fail Rejected.only(header.line, :out_of_turn, message)
  }
}

pub spec fn fits(current: Guide, ranges: [Range], changes: Batch) -> Bool {
  (every insertion in changes.insertions { may_insert(current, changes, insertion) })
    and removes_only_from(ranges, changes)
    and removes_no_address_twice(changes)
    and (every move in changes.moves { may_arrive(current, changes, move) })
    and may_add_zones(current.centers, changes.zone_lines)
    and every street, _ in changes.renamings { has_street(ranges, street) }
}

// No zone is on two lines, or has another center in the guide.
pub spec fn may_add_zones(centers: Map<Zone, Text>, zone_lines: [ZoneLine]) -> Bool {
  every at, zone_line in zone_lines {
    (every earlier in 0..at { zone_lines[earlier].zone != zone_line.zone })
      and if centers.get(zone_line.zone) is some(center) { center == zone_line.center }
  }
}

pub spec fn may_insert(current: Guide, changes: Batch, insertion: RangeLine) -> Bool {
  is_known(current, changes, insertion.range.zone)
    and not is_renamed_away(changes, insertion.range.block.street)
}

pub spec fn may_arrive(current: Guide, changes: Batch, move: Move) -> Bool {
  is_known(current, changes, move.to.zone)
    and not (move.town == changes.header.town and is_renamed_away(changes, move.to.street))
    and move.last() <= 999_999
    and current.towns.has(move.town)
}

pub spec fn is_known(current: Guide, changes: Batch, zone: Zone) -> Bool {
  current.centers.has(zone) or any zone_line in changes.zone_lines { zone_line.zone == zone }
}

pub spec fn is_renamed_away(changes: Batch, street: Text) -> Bool {
  changes.renamings.has(street) and every _, renaming in changes.renamings { renaming.to != street }
}

pub spec fn is_in_guide(range: Range, ranges: [Range]) -> Bool {
  every address: Address {
    if range.block.has(address) { routes(ranges, address, range.zone) }
  }
}

pub spec fn removes_only_from(ranges: [Range], changes: Batch) -> Bool {
  (every deletion in changes.deletions { is_in_guide(deletion.range, ranges) })
    and (every retirement in changes.retirements { is_in_guide(retirement.range, ranges) })
    and every move in changes.moves { is_in_guide(move.range, ranges) }
}

pub spec fn removes_no_address_twice(changes: Batch) -> Bool {
  every address: Address { times_removed(changes, address) <= 1 }
}

pub spec fn times_removed(changes: Batch, address: Address) -> Int {
  times_named(changes.deletions, address)
    + times_named(changes.retirements, address)
    + changes.moves.count(move => move.range.block.has(address))
}

pub spec fn times_named(lines: [RangeLine], address: Address) -> Int {
  lines.count(each => each.range.block.has(address))
}

pub spec fn has_street(ranges: [Range], street: Str) -> Bool {
  any range in ranges { range.block.street == street }
}

pub fn check_changes(current: Guide, changes: Batch) {
  require current.towns.has(changes.header.town)
  claim succeeds == fits(current, current.towns[changes.header.town].routing.ranges, changes)

  town = current.towns[changes.header.town].routing
  removals = removals_in(changes)
  faults.reject_if_any(
    bad_insertions(current, changes)
      + bad_removals(town, removals)
      + repeated_removals(removals)
      + bad_destinations(current, changes)
      + bad_renamings(town, changes)
      + bad_zone_lines(current.centers, changes.zone_lines)
  )
}

fn bad_insertions(current: Guide, changes: Batch) -> List<Rejection> {
  claim result.is_empty()
    == every insertion in changes.insertions { may_insert(current, changes, insertion) }

  zones = known_zones(current, changes)
  names = changes.new_names()
  var found = List<Rejection>()
  for insertion in changes.insertions {
    found += bad_zone(insertion.line, insertion.range.zone, zones)
    found += bad_street(
      insertion.line,
      insertion.range.block.street,
      changes,
      names,
      "insert under",
    )
  }

  found
}

fn bad_destinations(current: Guide, changes: Batch) -> List<Rejection> {
  claim result.is_empty() == every move in changes.moves { may_arrive(current, changes, move) }

  zones = known_zones(current, changes)
  names = changes.new_names()
  var found = List<Rejection>()
  for move in changes.moves {
    found += bad_zone(move.line, move.to.zone, zones)
    if move.town == changes.header.town {
      found += bad_street(move.line, move.to.street, changes, names, "move to")
    }

    if move.last() > max_house_number {
      message = "{move.range.block} would end at {move.last()}, which is over {max_house_number}"
      found.push(Rejection(move.line, :number_too_high, message))
    }

    if not current.towns.has(move.town) {
      found.push(Rejection(move.line, :unknown_new_town, "{move.town} isn't in the guide"))
    }
  }

  found
}

fn known_zones(current: Guide, changes: Batch) -> Set<Zone> {
  claim every zone: Zone { result.has(zone) == is_known(current, changes, zone) }

  Set.of(current.centers.keys() + changes.zone_lines.map(zone_line => zone_line.zone))
}

fn bad_zone(line: Size, zone: Zone, known: Set<Zone>) -> List<Rejection> {
  if known.has(zone) { return [] }
  [Rejection(line, :unknown_zone, "zone {zone} has no answering center")]
}

// This would bring the old name back, when the town most likely meant the renamed street.
fn bad_street(
  line: Size,
  street: Text,
  changes: Batch,
  names: Set<Text>,
  advice: Str,
) -> List<Rejection> {
  renaming = changes.renamings.get(street) else return []
  if names.has(street) { return [] }
  [Rejection(line, :old_name, "line {renaming.line} renames {street}, so {advice} {renaming.to}")]
}

// The range that each D, X or M line takes out. They're in the batch's order, so that of two that
// start together, the later is blamed for the overlap.
fn removals_in(changes: Batch) -> List<RangeLine> {
  claim every ranges: List<Range> {
    (every removal in result { is_in_guide(removal.range, ranges) })
      == removes_only_from(ranges, changes)
  }

  claim are_disjoint(result) == removes_no_address_twice(changes)

  var removals = changes.deletions
    + changes.retirements
    + changes.moves.map(move => RangeLine { line: move.line, range: move.range })
  removals.sort_by(removal => removal.line)
  prove every address: Address {
    times_named(removals, address) == times_removed(changes, address)
  }

  proof disjoint_lines_name_once(removals)
  removals
}

// Names the first fault of each removal.
fn bad_removals(town: Routing, removals: [RangeLine]) -> List<Rejection> {
  claim result.is_empty() == every removal in removals { is_in_guide(removal.range, town.ranges) }

  listed = Index.of(town.ranges)
  removals.filter_map(removal => {
    zone = removal.range.zone
    pieces = listed.split(removal.range.block)
    piece = try pieces.first_where(each => listed.zone_of(each) != zone)
    match listed.zone_of(piece) {
      some(actual) =>
        Rejection(removal.line, :wrong_zone, "{piece.block} is in zone {actual}, not {zone}")
      none => Rejection(removal.line, :not_in_guide, "{piece.block} isn't in the guide")
    }
  })
}

fn repeated_removals(removals: [RangeLine]) -> List<Rejection> {
  claim result.is_empty() == are_disjoint(removals)

  removed = Index.of(removals.map(removal => removal.range))
  var found = List<Rejection>()
  for at, removal in removals {
    invariant if are_disjoint(removals) { found.is_empty() }
    invariant if found.is_empty() {
      every done in 0..at { owns(removed, done, removals[done].range.block) }
    }

    for piece in removed.split(removal.range.block) {
      if piece.owner is some(owner) and owner != at {
        message = "line {removals[owner].line} also removes {piece.block}"
        found.push(Rejection(removal.line, :removed_twice, message))
        break
      }
    }
  }

  found
}

spec fn owns(owners: Index, owner: Int, block: Block) -> Bool {
  every address: Address {
    if block.has(address) { owners.owner_of(address) == owner }
  }
}

fn bad_renamings(town: Routing, changes: Batch) -> List<Rejection> {
  claim result.is_empty()
    == every street, _ in changes.renamings { has_street(town.ranges, street) }

  streets = Set.of(town.ranges.map(range => range.block.street))
  changes.renamings
    .filter((street, _) => not streets.has(street))
    .map(
      (street, renaming) => Rejection(renaming.line, :unknown_street, "{street} isn't in the guide")
    )
}

fn bad_zone_lines(centers: Map<Zone, Text>, zone_lines: [ZoneLine]) -> List<Rejection> {
  claim result.is_empty() == may_add_zones(centers, zone_lines)

  var first_lines = Map<Zone, Size>(), found = List<Rejection>()
  for at, zone_line in zone_lines {
    // A line is judged only by the guide and the lines above it.
    invariant found.is_empty() == may_add_zones(centers, zone_lines[..at])
    invariant every seen: Zone {
      first_lines.has(seen) == any done in zone_lines[..at] { done.zone == seen }
    }

    zone = zone_line.zone
    if first_lines.get(zone) is some(first) {
      found.push(Rejection(zone_line.line, :zone_redefined, "line {first} also lists zone {zone}"))
      continue
    }

    first_lines[zone] = zone_line.line

    // A new center would reroute the zone's addresses in every town, and no account would say so.
    if centers.get(zone) is some(center) and center != zone_line.center {
      message = "zone {zone} is already answered by {center}, not {zone_line.center}"
      found.push(Rejection(zone_line.line, :zone_redefined, message))
    }
  }

  found
}
