// What a batch did: the zones and the streets that it added, and what became of each address. It's
// worked out by comparing the old guide with the new. Only the renamings and the moves come from
// the batch, since the guides don't say which house went where.
import ./addresses { Address, Block, Range, Zone, covers, routes }
import ./batch { Batch }
import ./guide { Guide }
import ./index { Index, Piece }
import ./moving { Move }
import ./screening { has_street }

// Addresses of the old guide that have a new street name, a new zone or no zone.
pub data Change { was: Range, street: Text, zone: Zone? }

pub data NewStreet { town: Text, street: Text }

pub data Account {
  new_zones: List<Zone> = [],
  new_streets: List<NewStreet> = [],
  changes: List<Change> = [],
  moves: List<Move> = [],  // those that change addresses, whose houses aren't changes or gains
  gains: List<Range> = [],
}

pub fn Account.of(current: Guide, applied: Batch, updated: Guide) -> Account {
  proved require moving.move_no_house_twice(applied.moves)
  claim result.is_true_of(current, applied, updated)

  sender = applied.header.town
  before = current.towns[sender].routing.ranges
  after = updated.towns[sender].routing.ranges
  moves = applied.moves.filter(move => move.changes_addresses(sender))
  arrivals =
    applied.local_moves().filter(move => move.changes_addresses(sender)).map(move => move.arrival())
  lookups = follow(before, applied)
  targets = lookups.map(lookup => lookup.target())
  prove every address: Address {
    covers(targets, address) == is_successor(before, applied, address)
  } by {
    if targets.find_where(target => target.block.has(address)) is some(at) {
      former = Address { ..address, street: lookups[at].was.block.street }
      prove lookups[at].was.block.has(former)
      prove covers(before, former) and successor(applied, former) == address
    }
  }

  prove every address: Address { covers(arrivals, address) == is_moved_into(applied, address) }

  Account {
    new_zones: new_zones(current.centers, updated.centers),
    new_streets: new_streets(current, updated),
    changes: changes_in(lookups, Index.of(after)),
    moves,
    gains: Index.of(targets + arrivals).subtract_from(after),
  }
}

pub spec fn Account.is_true_of(self, current: Guide, applied: Batch, updated: Guide) -> Bool {
  are_the_new_zones(@new_zones, current.centers, updated.centers)
    and are_the_new_streets(@new_streets, current, updated)
    and current.towns.get(applied.header.town) is some(before)
    and updated.towns.get(applied.header.town) is some(after)
    and @follows_each_house(before.routing.ranges, applied, after.routing.ranges)
}

pub spec fn Account.follows_each_house(
  self,
  before: [Range],
  applied: Batch,
  after: [Range],
) -> Bool {
  // Each change is true of all its addresses, and is a real change.
  changes_are_true = every change in @changes {
    change.is_real() and every address: Address {
      if change.was.block.has(address) {
        routes(before, address, change.was.zone)
          and not is_readdressed(applied, address)
          and successor(applied, address).street == change.street
          and has_zone(after, successor(applied, address), change.zone)
      }
    }
  }

  // An address that isn't among the changes or the moves has the name and the zone that it had.
  none_is_missed = every address: Address {
    every zone: Zone {
      if routes(before, address, zone)
          and not lists(@changes, address)
          and not is_readdressed(applied, address) {
        successor(applied, address) == address and routes(after, address, zone)
      }
    }
  }

  moves_are_exact =
    @moves == applied.moves.filter(move => move.changes_addresses(applied.header.town))

  // The gains are exactly the addresses that weren't there before, under any name or number.
  gains_are_exact = every address: Address {
    every zone: Zone {
      routes(@gains, address, zone)
        == (routes(after, address, zone)
          and not is_successor(before, applied, address)
          and not is_moved_into(applied, address))
    }
  }

  changes_are_true and none_is_missed and moves_are_exact and gains_are_exact
}

// Whether a move gives this address's house another.
pub spec fn is_readdressed(applied: Batch, address: Address) -> Bool {
  any move in applied.moves {
    move.changes_addresses(applied.header.town) and move.range.block.has(address)
  }
}

// Whether a move brings a house to this address of the sender's from another.
pub spec fn is_moved_into(applied: Batch, address: Address) -> Bool {
  sender = applied.header.town
  any move in applied.moves {
    move.changes_addresses(sender) and move.town == sender and move.fills(address)
  }
}

// What an address that isn't readdressed is called after the batch. One that's retired, or moved
// onto itself, doesn't take its street's new name.
pub spec fn successor(applied: Batch, address: Address) -> Address {
  if applied.vacates(address) { address } else { applied.new_address(address) }
}

pub spec fn is_successor(before: [Range], applied: Batch, address: Address) -> Bool {
  any former: Address {
    covers(before, former)
      and not is_readdressed(applied, former)
      and successor(applied, former) == address
  }
}

pub spec fn has_zone(ranges: [Range], address: Address, zone: Zone?) -> Bool {
  match zone {
    some(known) => routes(ranges, address, known)
    none => not covers(ranges, address)
  }
}

pub spec fn lists(changes: [Change], address: Address) -> Bool {
  any change in changes { change.was.block.has(address) }
}

pub spec fn Change.is_real(self) -> Bool { @street != @was.block.street or @zone != @was.zone }

fn new_zones(before: Map<Zone, Text>, after: Map<Zone, Text>) -> List<Zone> {
  claim are_the_new_zones(result, before, after)

  after.keys().filter(zone => not before.has(zone)).sorted()
}

// Each is there once, in number order.
pub spec fn are_the_new_zones(
  zones: [Zone],
  before: Map<Zone, Text>,
  after: Map<Zone, Text>,
) -> Bool {
  (every zone: Zone {
    zones.has(zone) == (after.has(zone) and not before.has(zone))
  }) and every at in 1..zones.size { zones[at - 1] < zones[at] }
}

// In the new guide's order, which is by town and then by name.
fn new_streets(before: Guide, after: Guide) -> List<NewStreet> {
  claim are_the_new_streets(result, before, after)

  var found = List<NewStreet>()
  for name, town in after.towns {
    invariant every each: NewStreet {
      found.has(each) == (not _rest.has(each.town) and is_new(each, before, after))
    }

    streets = streets_gained(before.towns[name].routing.ranges, town.routing.ranges)
    found += streets.map(street => NewStreet { town: name, street })
  }

  found
}

pub spec fn are_the_new_streets(streets: [NewStreet], before: Guide, after: Guide) -> Bool {
  every each: NewStreet { streets.has(each) == is_new(each, before, after) }
}

pub spec fn is_new(each: NewStreet, before: Guide, after: Guide) -> Bool {
  after.towns.get(each.town) is some(now)
    and has_street(now.routing.ranges, each.street)
    and not (before.towns.get(each.town) is some(was)
      and has_street(was.routing.ranges, each.street))
}

fn streets_gained(before: [Range], after: [Range]) -> List<Text> {
  claim every street: Text {
    result.has(street) == (has_street(after, street) and not has_street(before, street))
  }

  if before == after { return [] }
  known = Set.of(before.map(range => range.block.street))
  var gained = after
    .filter(range => not known.has(range.block.street))
    .map(range => range.block.street)
    .sorted()
  gained.dedup()
  gained
}

// A range of the old guide, and the street on which to look for it in the new one.
data Lookup { was: Range, street: Text }

fn Lookup.target(self) -> Range {
  Range { ..@was, block: Block { ..@was.block, street: @street } }
}

// Leaves out the houses that a move gives another address.
fn follow(before: [Range], applied: Batch) -> List<Lookup> {
  proved require moving.move_no_house_twice(applied.moves)
  claim every lookup in result {
    every address: Address {
      if lookup.was.block.has(address) {
        routes(before, address, lookup.was.zone)
          and not is_readdressed(applied, address)
          and successor(applied, address).street == lookup.street
      }
    }
  }

  claim every address: Address {
    if covers(before, address) and not is_readdressed(applied, address) {
      any lookup in result { lookup.was.block.has(address) }
    }
  }

  spec moved = applied.moves.map(move => move.range)
  moves_in_place = applied.moves.filter(move => not move.changes_addresses(applied.header.town))
  spec in_place = moves_in_place.map(move => move.range)
  staying = applied.left_behind(before)

  // Selecting by the X lines would cut a range at each line's ends. Subtracting everything else
  // leaves neighboring retirements in one piece, so that they share a line of the account.
  retired = Index.of(staying + applied.moves.map(move => move.range)).subtract_from(before)

  // A move that keeps its town, street and numbers can only change the zone, so it's told as a
  // change. Like retired houses, these don't take their street's new name.
  moved_in_place = Index.of(moves_in_place.map(move => move.range)).select_from(before)

  prove every address: Address {
    if covers(moved, address) { applied.vacates(address) }
  }

  prove every address: Address {
    if is_readdressed(applied, address) { covers(moved, address) }
  }

  prove every address: Address {
    covers(in_place, address) == (covers(moved, address) and not is_readdressed(applied, address))
  }

  prove every address: Address {
    covers(staying + moved, address) == (covers(staying, address) or covers(moved, address))
  }

  prove every address: Address {
    if covers(before, address) and not is_readdressed(applied, address) {
      covers(staying, address) or covers(retired + moved_in_place, address)
    }
  } by {
    if before.first_where(range => range.block.has(address)) is some(range) {
      prove covers(staying, address)
        or routes(retired, address, range.zone)
        or routes(moved_in_place, address, range.zone)
    }
  }

  staying.map(was => Lookup { was, street: applied.new_name(was.block.street) })
    + (retired + moved_in_place).map(was => Lookup { was, street: was.block.street })
}

fn changes_in(lookups: [Lookup], now: Index) -> List<Change> {
  claim every change in result {
    change.is_real() and any lookup in lookups { lookup.explains(change, now.ranges) }
  }

  claim every lookup in lookups { lookup.is_accounted_for(result, now.ranges) }

  lookups.flat_map(lookup => lookup.changes(now))
}

fn Lookup.changes(self, now: Index) -> List<Change> {
  claim every change in result { change.is_real() and @explains(change, now.ranges) }
  claim @is_accounted_for(result, now.ranges)

  pieces = now.split(@target().block)
  outcomes = pieces.map(piece => @outcome(piece, now))
  prove every address: Address {
    if @was.block.has(address) { lists(outcomes, address) }
  } by {
    renamed = Address { ..address, street: @street }
    if pieces.find_where(piece => piece.block.has(renamed)) is some(at) {
      prove outcomes[at].was.block.has(address)
    }
  }

  outcomes.filter(change => change.street != @was.block.street or change.zone != @was.zone)
}

fn Lookup.outcome(self, piece: Piece, now: Index) -> Change {
  proved require now.is_piece_of(piece, @target().block)
  claim @explains(result, now.ranges)

  block = Block { ..piece.block, street: @was.block.street }
  prove every address: Address {
    if block.has(address) { piece.block.has(Address { ..address, street: @street }) }
  }

  Change { was: Range { ..@was, block }, street: @street, zone: now.zone_of(piece) }
}

spec fn Lookup.explains(self, change: Change, after: [Range]) -> Bool {
  change.street == @street and change.was.zone == @was.zone and every address: Address {
    if change.was.block.has(address) {
      @was.block.has(address)
        and has_zone(after, Address { ..address, street: @street }, change.zone)
    }
  }
}

spec fn Lookup.is_accounted_for(self, changes: [Change], after: [Range]) -> Bool {
  every address: Address {
    if @was.block.has(address) and not lists(changes, address) {
      @street == address.street and routes(after, address, @was.zone)
    }
  }
}
