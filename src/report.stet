// Puts an account into plain words, with the changes that matter most at the top.
part report_spec

import ./account { Account, Change, NewStreet }
import ./addresses { Address, Block, Range, Zone }
import ./batch { Header }
import ./moving { Move }

pub table Effect | heading: Str {
  loss           | "Lose their answering center"
  new_center     | "Change answering center"
  gain           | "Gain an answering center"
  new_zone       | "Change zone, with the same answering center"
  new_name       | "Change street name only"
  new_address    | "Change address only"
}

// One line of the account, which goes under its effect's heading.
pub data Item { effect: Effect, block: Block, text: Text }

// The text names the new zones and the new streets. Then it has a line for each change, move and
// gain, under its effect's heading, and no other.
pub spec fn tells(text: [u8], header: Header, found: Account, centers: Map<Zone, Text>) -> Bool {
  any items: List<Item> {
    are_items_for(items, header.town, found, centers)
      and text == opening(header, found, centers, items) + sections(Effect.all, items)
  }
}

pub fn file(header: Header, found: Account, centers: Map<Zone, Text>) -> Text {
  claim tells(result, header, found, centers)

  items = items_for(header.town, found, centers)
  var text = "{header.town}, batch {header.number}\n"
  add_new_zones(edit text, found.new_zones, centers)
  add_new_streets(edit text, found.new_streets)
  if items.is_empty() { text.add("\nNo address's routing changes.\n") }
  for at, effect in Effect.all {
    invariant text.bytes
      == opening(header, found, centers, items) + sections(Effect.all[..at], items)

    add_section(edit text, effect, items.filter(item => item.effect == effect))
  }

  text
}

fn add_new_zones(edit text: Text, zones: [Zone], centers: Map<Zone, Text>) {
  claim text.bytes == old text.bytes + zone_announcement(zones, centers)

  if zones.is_empty() { return }
  text.add("\n")
  for zone in zones { text.add("New zone {zone}: {centers[zone]}\n") }
}

fn add_new_streets(edit text: Text, streets: [NewStreet]) {
  claim text.bytes == old text.bytes + street_announcement(streets)

  if streets.is_empty() { return }
  text.add("\n")
  for each in streets { text.add("New street in {each.town}: {each.street}\n") }
}

fn items_for(sender: Text, found: Account, centers: Map<Zone, Text>) -> List<Item> {
  claim are_items_for(result, sender, found, centers)

  var items = found.changes.map(change => change_item(change, centers))
    + found.moves.map(move => move_item(move, sender, centers))
    + found.gains.map(gain => gain_item(gain, centers))
  items.sort_by(item => (item.block.street[..], item.block.low))
  items
}

fn add_section(edit text: Text, effect: Effect, items: [Item]) {
  claim text.bytes == old text.bytes + section(effect, items)

  if items.is_empty() { return }
  count = items.sum(item => item.block.address_count())
  text.add("\n{effect.heading}: {count.with_noun("address", "addresses")}\n")
  spec headed = text.bytes
  for at, item in items {
    invariant text.bytes == headed + items[..at].flat_map(line_for)

    text.add("  {item.block}: {item.text}\n")
  }
}

fn change_item(change: Change, centers: Map<Zone, Text>) -> Item {
  claim result.tells_change(change, centers)

  renaming = if change.street == change.was.block.street { "" } else { "renamed {change.street}, " }
  Item {
    effect: effect_on_calls(change.was.zone, change.zone, centers) else :new_name,
    block: change.was.block,
    text: renaming + rerouting(change.was.zone, change.zone, centers),
  }
}

fn move_item(move: Move, sender: Text, centers: Map<Zone, Text>) -> Item {
  claim result.tells_move(move, sender, centers)

  town = if move.town == sender { "" } else { " in {move.town}" }
  Item {
    effect: effect_on_calls(move.range.zone, move.to.zone, centers) else :new_address,
    block: move.departure(),
    text: "becomes {move.arrival().block}{town}, "
      + rerouting(move.range.zone, move.to.zone, centers),
  }
}

fn gain_item(gain: Range, centers: Map<Zone, Text>) -> Item {
  claim result.tells_gain(gain, centers)

  Item {
    effect: :gain,
    block: gain.block,
    text: "from no zone to {destination(gain.zone, centers)}",
  }
}

fn effect_on_calls(was: Zone, now: Zone?, centers: Map<Zone, Text>) -> Effect? {
  match now {
    none => :loss
    some(zone) if zone == was => none
    some(zone) if centers[zone] == centers[was] => :new_zone
    some(_) => :new_center
  }
}

fn rerouting(was: Zone, now: Zone?, centers: Map<Zone, Text>) -> Text {
  claim result.bytes == places(was, now, centers)

  before = destination(was, centers)
  if now == was { "stays in {before}" } else { "from {before} to {destination(now, centers)}" }
}

fn destination(zone: Zone?, centers: Map<Zone, Text>) -> Text {
  claim result.bytes == place(zone, centers)

  if zone is some(known) { "{centers[known]} (zone {known})" } else { "no zone" }
}
