// Puts an account into plain words, with the changes that matter most at the top.
part wording

import ./account { Account, Change, NewStreet }
import ./addresses { Address, Block, Range, Zone }
import ./batch { Header }
import ./moving { Move }

pub table Effect | heading: Str {
  loss           | "Lose their answering center"
  new_center     | "Change answering center"
  gain           | "Gain an answering center"
  new_zone       | "Change zone, with the same answering center"
  new_name       | "Change street name only"
  new_address    | "Change address only"
}

pub data Entry { effect: Effect, block: Block, text: Text }

// The text names the new zones and the new streets. Then it has a line for each change, move and
// gain, under its effect's heading, and no other.
pub spec fn tells(
  text: [u8],
  header: Header,
  new_zones: [Zone],
  new_streets: [NewStreet],
  found: Account,
  centers: Map<Zone, Text>,
) -> Bool {
  any entries: List<Entry> {
    are_entries_for(entries, header.town, found, centers)
      and text
        == opening(header, new_zones, new_streets, centers, entries) + sections(Effect.all, entries)
  }
}

pub fn file(
  header: Header,
  new_zones: [Zone],
  new_streets: [NewStreet],
  found: Account,
  centers: Map<Zone, Text>,
) -> Text {
  claim tells(result, header, new_zones, new_streets, found, centers)

  entries = entries_for(header.town, found, centers)
  var text = "{header.town}, batch {header.number}\n"
  add_new_zones(edit text, new_zones, centers)
  add_new_streets(edit text, new_streets)
  if entries.is_empty() { text.add("\nNo address's routing changes.\n") }
  for at, effect in Effect.all {
    invariant text.bytes
      == opening(header, new_zones, new_streets, centers, entries)
        + sections(Effect.all[..at], entries)

    add_section(edit text, effect, entries.filter(entry => entry.effect == effect))
  }

  text
}

fn add_new_zones(edit text: Text, zones: [Zone], centers: Map<Zone, Text>) {
  claim text.bytes == old text.bytes + zone_announcement(zones, centers)

  if zones.is_empty() { return }
  text.add("\n")
  for zone in zones { text.add("New zone {zone}: {centers[zone]}\n") }
}

fn add_new_streets(edit text: Text, streets: [NewStreet]) {
  claim text.bytes == old text.bytes + street_announcement(streets)

  if streets.is_empty() { return }
  text.add("\n")
  for each in streets { text.add("New street in {each.town}: {each.street}\n") }
}

fn entries_for(sender: Text, found: Account, centers: Map<Zone, Text>) -> List<Entry> {
  claim are_entries_for(result, sender, found, centers)

  var entries = found.changes.map(change => change_entry(change, centers))
    + found.moves.map(move => move_entry(move, sender, centers))
    + found.gains.map(gain => gain_entry(gain, centers))
  entries.sort_by(entry => (entry.block.street[..], entry.block.low))
  entries
}

fn add_section(edit text: Text, effect: Effect, entries: [Entry]) {
  claim text.bytes == old text.bytes + section(effect, entries)

  if entries.is_empty() { return }
  count = entries.sum(entry => entry.block.address_count())
  text.add("\n{effect.heading}: {count.with_noun("address", "addresses")}\n")
  spec headed = text.bytes
  for at, entry in entries {
    invariant text.bytes == headed + entries[..at].flat_map(line_for)

    text.add("  {entry.block}: {entry.text}\n")
  }
}

fn change_entry(change: Change, centers: Map<Zone, Text>) -> Entry {
  claim result.tells_change(change, centers)

  renaming = if change.street == change.was.block.street { "" } else { "renamed {change.street}, " }
  Entry {
    effect: effect_on_calls(change.was.zone, change.zone, centers) else :new_name,
    block: change.was.block,
    text: renaming + rerouting(change.was.zone, change.zone, centers),
  }
}

fn move_entry(move: Move, sender: Text, centers: Map<Zone, Text>) -> Entry {
  claim result.tells_move(move, sender, centers)

  town = if move.town == sender { "" } else { " in {move.town}" }
  Entry {
    effect: effect_on_calls(move.range.zone, move.to.zone, centers) else :new_address,
    block: move.departure(),
    text: "becomes {move.arrival().block}{town}, "
      + rerouting(move.range.zone, move.to.zone, centers),
  }
}

fn gain_entry(gain: Range, centers: Map<Zone, Text>) -> Entry {
  claim result.tells_gain(gain, centers)

  Entry {
    effect: :gain,
    block: gain.block,
    text: "from no zone to {destination(gain.zone, centers)}",
  }
}

fn effect_on_calls(was: Zone, now: Zone?, centers: Map<Zone, Text>) -> Effect? {
  match now {
    none => :loss
    some(zone) if zone == was => none
    some(zone) if centers[zone] == centers[was] => :new_zone
    some(_) => :new_center
  }
}

fn rerouting(was: Zone, now: Zone?, centers: Map<Zone, Text>) -> Text {
  claim result.bytes == places(was, now, centers)

  before = destination(was, centers)
  if now == was { "stays in {before}" } else { "from {before} to {destination(now, centers)}" }
}

fn destination(zone: Zone?, centers: Map<Zone, Text>) -> Text {
  claim result.bytes == place(zone, centers)

  if zone is some(known) { "{centers[known]} (zone {known})" } else { "no zone" }
}
