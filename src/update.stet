// Tries a batch on a copy of the guide. The order of its lines doesn't matter: the removals are
// made first, then all the renamings at once, and then the insertions. Moved houses leave with the
// removals, and arrive with the insertions. Only the outcome is judged.
part proofs/update

import ./addresses { Address, Range, Zone, covers, routes }
import ./batch { Batch, RangeLine }
import ./faults { Rejected, Rejection }
import ./guide { Guide, Town }
import ./index { Index }
import ./moving { Move }
import ./routing { Clash, Routing }
import ./screening
import ./sharing

pub fn apply(current: Guide, changes: Batch) -> Guide {
  claim succeeds == is_sound(current, changes)
  claim if succeeds { is_applied(current, changes, result) }

  screening.check_turn(current, changes.header)
  screening.check_changes(current, changes)
  sharing.check(current, changes)
  var updated = with_annexations(current, changes)
  updated.centers = with_added_zones(current.centers, changes)
  updated.towns[changes.header.town] = Town {
    last_batch: changes.header.number,
    routing: reroute(current.towns[changes.header.town].routing, changes),
  }

  updated
}

// The batch is its town's next, fits the guide, and would do no harm.
pub spec fn is_sound(current: Guide, changes: Batch) -> Bool {
  current.towns.get(changes.header.town) is some(town)
    and changes.header.number == town.last_batch + 1
    and screening.fits(current, town.routing.ranges, changes)
    and sharing.is_avoided(current, changes)
    and would_give_one_zone_each(town.routing.ranges, changes)
    and would_keep_coverage(town.routing.ranges, changes)
}

// The batch's town has taken its changes and its number, other towns have the houses that it sent
// them, the guide has its zones, and nothing else has changed.
pub spec fn is_applied(current: Guide, changes: Batch, updated: Guide) -> Bool {
  name = changes.header.town
  current.towns.get(name) is some(before)
    and updated.towns.get(name) is some(after)
    and before.last_batch + 1 == changes.header.number
    and after.last_batch == changes.header.number
    and keeps_coverage(before.routing.ranges, changes, after.routing.ranges)
    and does_just_what_it_says(before.routing.ranges, changes, after.routing.ranges)
    and has_added_zones(current.centers, changes, updated.centers)
    and every other: Text {
      other == name
        or has_annexed(current.towns.get(other), changes, other, updated.towns.get(other))
    }
}

pub spec fn has_added_zones(
  before: Map<Zone, Text>,
  changes: Batch,
  after: Map<Zone, Text>,
) -> Bool {
  if changes.zone_lines.size == 0 { return identical(after, before) }
  (every zone, center in before { after.get(zone) == center })
    and (every zone_line in changes.zone_lines { after.get(zone_line.zone) == zone_line.center })
    and every zone, center in after { before.has(zone) or changes.gives_center(zone, center) }
}

pub spec fn has_annexed(before: Town?, changes: Batch, name: Text, after: Town?) -> Bool {
  if every move in changes.moves { move.town != name } { return identical(after, before) }
  before is some(was)
    and after is some(now)
    and now.last_batch == was.last_batch
    and every address: Address {
      every zone: Zone {
        routes(now.routing.ranges, address, zone)
          == (routes(was.routing.ranges, address, zone) or changes.brings(name, address, zone))
      }
    }
}

pub spec fn would_route(before: [Range], changes: Batch, address: Address, zone: Zone) -> Bool {
  changes.inserts(address, zone)
    or changes.brings(changes.header.town, address, zone)
    or is_carried_over(before, changes, address, zone)
}

pub spec fn would_give_one_zone_each(before: [Range], changes: Batch) -> Bool {
  every address: Address {
    every a: Zone {
      every b: Zone {
        if would_route(before, changes, address, a) and would_route(before, changes, address, b) {
          a == b
        }
      }
    }
  }
}

pub spec fn would_keep_coverage(before: [Range], changes: Batch) -> Bool {
  every address: Address {
    if covers(before, address) and not changes.vacates(address) {
      any zone: Zone {
        would_route(before, changes, changes.new_address(address), zone)
      }
    }
  }
}

pub spec fn keeps_coverage(before: [Range], changes: Batch, after: [Range]) -> Bool {
  every address: Address {
    if covers(before, address) and not changes.vacates(address) {
      covers(after, changes.new_address(address))
    }
  }
}

// An address is in a zone exactly if it was inserted or moved there, or was there and wasn't
// removed.
pub spec fn does_just_what_it_says(before: [Range], changes: Batch, after: [Range]) -> Bool {
  every address: Address {
    every zone: Zone {
      routes(after, address, zone) == would_route(before, changes, address, zone)
    }
  }
}

pub spec fn is_carried_over(before: [Range], changes: Batch, address: Address, zone: Zone) -> Bool {
  any former: Address {
    routes(before, former, zone)
      and not changes.removes(former)
      and changes.new_address(former) == address
  }
}

// Zones that were typed by hand may be in any order, which only a batch with Z lines changes.
fn with_added_zones(centers: Map<Zone, Text>, changes: Batch) -> Map<Zone, Text> {
  proved require screening.may_add_zones(centers, changes.zone_lines)
  claim has_added_zones(centers, changes, result)

  if changes.zone_lines.is_empty() { return centers }
  zones =
    centers.into_list() + changes.zone_lines.map(zone_line => (zone_line.zone, zone_line.center))

  // A zone that's here twice has one center, so it doesn't matter which pair the Map keeps.
  prove every a in zones {
    every b in zones {
      if a.0 == b.0 { a.1 == b.1 }
    }
  }

  spec given = zones
  merged = Map.of_pairs(zones.sorted_by(((zone, _)) => zone))
  prove every pair in given { merged.get(pair.0) == pair.1 }
  merged
}

// A copy of the guide, in which the other towns have the houses that are moved to them.
fn with_annexations(current: Guide, changes: Batch) -> Guide {
  claim identical(result.centers, current.centers)
  claim every other: Text {
    other == changes.header.town
      or has_annexed(current.towns.get(other), changes, other, result.towns.get(other))
  }

  var updated = copy current
  by_town = changes.moves_by_town()
  for name, moves in by_town {
    invariant identical(updated.centers, current.centers)
    invariant every other: Text {
      other == changes.header.town
        or _rest.has(other)
        or has_annexed(current.towns.get(other), changes, other, updated.towns.get(other))
    }

    if name != changes.header.town {
      enlarged = annex(current.towns[name], moves)
      proof annexation_is_complete(current.towns[name], changes, name, moves, enlarged)
      updated.towns[name] = enlarged
    }
  }

  updated
}

fn annex(town: Town, moves: [Move]) -> Town {
  claim adds_just(town, moves, result)

  arrivals = moves.map(move => move.arrival())
  enlarged = Routing.of(town.routing.ranges + arrivals) catch _ {
    panic("houses that share no address can't clash")
  }

  Town { last_batch: town.last_batch, routing: enlarged }
}

fn reroute(before: Routing, changes: Batch) -> Routing {
  proved require screening.removes_only_from(before.ranges, changes)
  proved require screening.removes_no_address_twice(changes)
  claim succeeds
    == (would_give_one_zone_each(before.ranges, changes)
      and would_keep_coverage(before.ranges, changes))
  claim if succeeds { keeps_coverage(before.ranges, changes, result.ranges) }
  claim if succeeds {
    does_just_what_it_says(before.ranges, changes, result.ranges)
  }

  proposals = propose(before.ranges, changes)
  ranges = proposals.map(proposal => proposal.range)
  losses = find_losses(ranges, changes)
  prove if losses.is_empty() { keeps_coverage(before.ranges, changes, ranges) }
  proof coverage_is_as_foretold(before.ranges, changes, ranges)
  prove routing.gives_one_zone_each(ranges) == would_give_one_zone_each(before.ranges, changes)
  prove if keeps_coverage(before.ranges, changes, ranges) { losses.is_empty() } by {
    prove every deletion in changes.deletions { is_harmless(deletion, changes, ranges) } by {
      deletion_is_harmless(before.ranges, changes, ranges, deletion)
    }
  }

  after = Routing.of(ranges) catch clashes {
    fail Rejected.all(losses + clashes.list.map(clash => clash_rejection(clash, proposals)))
  }

  faults.reject_if_any(losses)
  after
}

// A range for the new guide, and the line that inserted, moved or renamed it, if any did.
data Proposal { range: Range, line: Size? }

fn propose(before: [Range], changes: Batch) -> List<Proposal> {
  claim does_just_what_it_says(before, changes, result.map(proposal => proposal.range))

  kept = without_removals(before, changes)
  renamed = kept.map(range => Proposal {
    range: changes.renamed(range),
    line: changes.renamings.get(range.block.street)?.line,
  })

  inserted = additions(changes).map(each => Proposal { range: each.range, line: each.line })

  // The renamed ranges route just what's carried over, and the others just what's added.
  spec carried = renamed.map(proposal => proposal.range)
  spec added = inserted.map(proposal => proposal.range)
  prove every address: Address {
    every zone: Zone {
      routes(carried + added, address, zone) == would_route(before, changes, address, zone)
    }
  } by {
    renaming_moves_routes(kept, changes, carried, address, zone)
    prove routes(carried, address, zone) == is_carried_over(before, changes, address, zone)
  }

  renamed + inserted
}

// The insertions and the moves within the town, in order, so that a clash is given at its later
// line.
fn additions(changes: Batch) -> List<RangeLine> {
  claim every address: Address {
    every zone: Zone {
      (any each in result { each.range.block.has(address) and each.range.zone == zone })
        == (changes.inserts(address, zone) or changes.brings(changes.header.town, address, zone))
    }
  }

  arriving = changes.local_moves()
  var added =
    changes.insertions + arriving.map(move => RangeLine { line: move.line, range: move.arrival() })
  added.sort_by(each => each.line)
  added
}

proof fn renaming_moves_routes(
  ranges: [Range],
  changes: Batch,
  renamed: [Range],
  address: Address,
  zone: Zone,
) {
  require renamed.size == ranges.size
  require every at, range in ranges { renamed[at] == changes.renamed(range) }

  claim routes(renamed, address, zone) == any former: Address {
    routes(ranges, former, zone) and changes.new_address(former) == address
  }
}

fn without_removals(ranges: [Range], changes: Batch) -> List<Range> {
  claim every address: Address {
    every zone: Zone {
      routes(result, address, zone)
        == (routes(ranges, address, zone) and not changes.removes(address))
    }
  }

  deleted = changes.deletions.map(deletion => deletion.range)
  Index.of(deleted + changes.vacated()).subtract_from(ranges)
}

fn find_losses(after: [Range], changes: Batch) -> List<Rejection> {
  claim result.is_empty()
    == every deletion in changes.deletions { is_harmless(deletion, changes, after) }

  covered = Index.of(after)
  var losses = List<Rejection>()
  for at, deletion in changes.deletions {
    invariant losses.is_empty()
      == every done in changes.deletions[..at] { is_harmless(done, changes, after) }

    losses += covered.gaps_in(changes.renamed(deletion.range).block).map(
      gap => Rejection(
        deletion.line,
        :coverage_lost,
        "{gap} would have no zone: insert it again, or retire it",
      )
    )
  }

  losses
}

spec fn is_harmless(deletion: RangeLine, changes: Batch, after: [Range]) -> Bool {
  every address: Address {
    if changes.renamed(deletion.range).block.has(address) { covers(after, address) }
  }
}

fn clash_rejection(clash: Clash, proposals: [Proposal]) -> Rejection {
  earlier = proposals[clash.earlier]
  later = proposals[clash.later]
  line = later.line else earlier.line else panic("ranges that a batch leaves alone can't clash")
  Rejection(
    line,
    :two_zones,
    "{clash.block} would be in {earlier.describe()} and {later.describe()}",
  )
}

fn Proposal.describe(self) -> Text {
  source = if @line is some(line) { "line {line}" } else { "the guide" }
  "zone {@range.zone} ({source})"
}
