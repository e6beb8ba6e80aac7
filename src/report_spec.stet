// What an account has to say, for the claims in report.stet.
part of report

spec fn are_items_for(
  items: [Item],
  sender: Text,
  found: Account,
  centers: Map<Zone, Text>,
) -> Bool {
  items.size == found.changes.size + found.moves.size + found.gains.size
    and (every change in found.changes {
      any item in items { item.tells_change(change, centers) }
    })
    and (every move in found.moves {
      any item in items { item.tells_move(move, sender, centers) }
    })
    and (every gain in found.gains {
      any item in items { item.tells_gain(gain, centers) }
    })
    and every item in items {
      (any change in found.changes { item.tells_change(change, centers) })
        or (any move in found.moves { item.tells_move(move, sender, centers) })
        or any gain in found.gains { item.tells_gain(gain, centers) }
    }
}

spec fn Item.tells_change(self, change: Change, centers: Map<Zone, Text>) -> Bool {
  opaque

  renaming = if change.street == change.was.block.street {
    "".bytes
  } else {
    "renamed {change.street}, ".bytes
  }

  @block == change.was.block
    and @effect.is_true_of(change.was.zone, change.zone, centers)
    and @effect != :new_address
    and @text.bytes == renaming + places(change.was.zone, change.zone, centers)
}

// Each block has just the move's houses, and begins with its first, so a reader can pair them off.
spec fn Item.tells_move(self, move: Move, sender: Text, centers: Map<Zone, Text>) -> Bool {
  opaque

  town = if move.town == sender { "".bytes } else { " in {move.town}".bytes }
  @block.low == move.range.block.lowest()
    and (every address: Address { @block.has(address) == move.range.block.has(address) })
    and @effect.is_true_of(move.range.zone, move.to.zone, centers)
    and @effect != :new_name
    and any now: Block {
      now.low == move.to.first
        and (every address: Address { now.has(address) == move.fills(address) })
        and @text.bytes
          == "becomes {now.street} {now.low}-{now.high} {now.sides.name}".bytes
            + town
            + ", ".bytes
            + places(move.range.zone, move.to.zone, centers)
    }
}

spec fn Item.tells_gain(self, gain: Range, centers: Map<Zone, Text>) -> Bool {
  opaque

  @block == gain.block
    and @effect == :gain
    and @text.bytes == "from no zone to ".bytes + place(gain.zone, centers)
}

// Whether this heading is true of an address that had a zone.
spec fn Effect.is_true_of(self, was: Zone, now: Zone?, centers: Map<Zone, Text>) -> Bool {
  match self {
    :loss => now is none
    :new_center => now is some(zone) and centers.get(zone) != centers.get(was)
    :gain => false
    :new_zone => now is some(zone) and zone != was and centers.get(zone) == centers.get(was)
    :new_name | :new_address => now == was
  }
}

spec fn places(was: Zone, now: Zone?, centers: Map<Zone, Text>) -> [u8] {
  if now == was {
    "stays in ".bytes + place(was, centers)
  } else {
    "from ".bytes + place(was, centers) + " to ".bytes + place(now, centers)
  }
}

spec fn place(zone: Zone?, centers: Map<Zone, Text>) -> [u8] {
  known = zone else return "no zone"
  "{centers.get(known) else ""} (zone {known})".bytes
}

spec fn opening(header: Header, found: Account, centers: Map<Zone, Text>, items: [Item]) -> [u8] {
  top = "{header.town}, batch {header.number}\n".bytes
    + zone_announcement(found.new_zones, centers)
    + street_announcement(found.new_streets)
  if items.size == 0 { top + "\nNo address's routing changes.\n".bytes } else { top }
}

spec fn zone_announcement(zones: [Zone], centers: Map<Zone, Text>) -> [u8] {
  if zones.size == 0 { return [] }
  "\n".bytes + zones.flat_map(zone => "New zone {zone}: {centers.get(zone) else ""}\n".bytes)
}

spec fn street_announcement(streets: [NewStreet]) -> [u8] {
  if streets.size == 0 { return [] }
  "\n".bytes + streets.flat_map(each => "New street in {each.town}: {each.street}\n".bytes)
}

spec fn sections(effects: [Effect], items: [Item]) -> [u8] {
  effects.flat_map(effect => section(effect, items.filter(item => item.effect == effect)))
}

spec fn section(effect: Effect, items: [Item]) -> [u8] {
  opaque

  if items.size == 0 { return [] }
  count = items.sum(item => item.block.address_count())
  noun = if count == 1 { " address\n" } else { " addresses\n" }
  "\n{effect.heading}: ".bytes + decimal_with_commas(count) + noun.bytes + items.flat_map(line_for)
}

spec fn line_for(item: Item) -> [u8] {
  block = item.block
  "  {block.street} {block.low}-{block.high} {block.sides.name}: {item.text}\n".bytes
}
