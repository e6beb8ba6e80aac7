// What a run must never do to a caller, said only of the files' lines. It names nothing that the
// program works out, such as a Batch's new names, so a slip there can't change these too.
part proofs/harm, proofs/new_addresses

import ./addresses { Address, Range, Zone, covers, routes }
import ./batch_reader
import ./guide
import ./layout { Entry, entries_in, ranges_of }

// The batch is whole and is its town's next, the new guide gives no address two zones or a zone
// with no center, no zone's center changes, every address of the old one is safe, every moved house
// arrives, no two houses come to share an address, and the new guide counts its ranges and its
// towns. Any count in the old one was true.
pub spec fn is_avoided(before: [Entry], lines: [Entry], after: [Entry]) -> Bool {
  batch_reader.is_whole(lines)
    and takes_its_turn(before, lines, after)
    and guide.is_flawless(after)
    and keeps_centers_true(before, lines, after)
    and keeps_addresses_safe(before, lines, after)
    and moves_houses_safely(before, lines, after)
    and keeps_houses_apart(before, lines)
    and not guide.is_miscounted(before)
    and guide.begins_with_its_counts(after)
}

pub spec fn takes_its_turn(before: [Entry], lines: [Entry], after: [Entry]) -> Bool {
  lines.first() is some(:header(town, number))
    and number > 0
    and before.has(:town(town, number - 1))
    and after.has(:town(town, number))
}

// The new guide has just the zones of the old one and the batch, and no call goes to another center
// than either of those names.
pub spec fn keeps_centers_true(before: [Entry], lines: [Entry], after: [Entry]) -> Bool {
  every zone: Zone {
    every center: Text {
      is_given = before.has(:zone(zone, center)) or lines.has(:zone(zone, center))
      after.has(:zone(zone, center)) == is_given and every other: Text {
        if is_given and after.has(:zone(zone, other)) { other == center }
      }
    }
  }
}

pub spec fn keeps_addresses_safe(before: [Entry], lines: [Entry], after: [Entry]) -> Bool {
  every town: Text {
    every address: Address {
      every zone: Zone {
        if routes(ranges_of(before, town), address, zone) {
          is_safe(town, address, zone, lines, ranges_of(after, town))
        }
      }
    }
  }
}

// An address keeps its zone unless its own town deletes it, and has some zone unless it's retired.
// A house that its own town moves is left to `moves_houses_safely`.
pub spec fn is_safe(
  town: Text,
  address: Address,
  zone: Zone,
  lines: [Entry],
  now: [Range],
) -> Bool {
  if not is_sender(lines, town) { return routes(now, address, zone) }
  is_deleted = any line in lines { line is :deletion(range) and range.block.has(address) }
  house = Address { ..address, street: name_after(lines, address.street) }
  is_retired(lines, address)
    or is_moved(lines, address)
    or if is_deleted { covers(now, house) } else { routes(now, house, zone) }
}

pub spec fn is_sender(lines: [Entry], town: Text) -> Bool {
  lines.first() is some(:header(sender, _)) and sender == town
}

pub spec fn is_retired(lines: [Entry], address: Address) -> Bool {
  any line in lines { line is :retirement(range) and range.block.has(address) }
}

pub spec fn is_moved(lines: [Entry], address: Address) -> Bool {
  any line in lines { line is :move(range, _, _) and range.block.has(address) }
}

pub spec fn name_after(lines: [Entry], street: Text) -> Text {
  renaming = lines.first_where(line => line is :renaming(from, _) and from == street)
  if renaming is some(:renaming(_, to)) { to } else { street }
}

pub data House { town: Text, address: Address }

pub spec fn moves_houses_safely(before: [Entry], lines: [Entry], after: [Entry]) -> Bool {
  every line in lines {
    every was: House { arrives_safely(before, lines, after, line, was) }
  }
}

// A house on an M line was in the line's old zone, and has just one address, in the new zone.
pub spec fn arrives_safely(
  before: [Entry],
  lines: [Entry],
  after: [Entry],
  line: Entry,
  was: House,
) -> Bool {
  if line is :move(range, to, _) and is_sender(lines, was.town) and range.block.has(was.address) {
    routes(ranges_of(before, was.town), was.address, range.zone) and any now: House {
      sends(line, was, now)
        and routes(ranges_of(after, now.town), now.address, to.zone)
        and every other: House {
          if ends_up(lines, was, other) { other == now }
        }
    }
  }
}

// No two houses of the old guide end up at one address, whichever lines take them there.
pub spec fn keeps_houses_apart(before: [Entry], lines: [Entry]) -> Bool {
  every now: House {
    every a: House {
      every b: House {
        if occupies(before, lines, a, now) and occupies(before, lines, b, now) { a == b }
      }
    }
  }
}

pub spec fn occupies(before: [Entry], lines: [Entry], was: House, now: House) -> Bool {
  covers(ranges_of(before, was.town), was.address) and ends_up(lines, was, now)
}

// A retired house ends up nowhere.
pub spec fn ends_up(lines: [Entry], was: House, now: House) -> Bool {
  if not is_sender(lines, was.town) { return now == was }
  if is_moved(lines, was.address) {
    return any line in lines { sends(line, was, now) }
  }

  not is_retired(lines, was.address)
    and now.town == was.town
    and now.address == Address { ..was.address, street: name_after(lines, was.address.street) }
}

// The house is as far past the line's new number as it was past the range's first house.
pub spec fn sends(line: Entry, was: House, now: House) -> Bool {
  :move(range, to, town) = line else return false
  first = if range.block.has(range.block.first()) { range.block.low } else { range.block.low + 1 }
  range.block.has(was.address)
    and now.town == (town else was.town)
    and now.address.street == to.street
    and now.address.number - to.first == was.address.number - first
}
