// Puts an account into plain words, with the changes that matter most at the top.
import ./account { Account, Change }
import ./addresses { Block, Range, Zone }
import ./batch { Header }

table Effect | heading: Str {
  loss       | "Lose their answering center"
  new_center | "Change answering center"
  gain       | "Gain an answering center"
  new_zone   | "Change zone, with the same answering center"
  new_name   | "Change street name only"
}

data Entry { effect: Effect, block: Block, text: Text }

pub fn file(header: Header, found: Account, centers: Map<Zone, Text>) -> Text {
  var entries = found.changes.map(change => change_entry(change, centers))
    + found.gains.map(gain => gain_entry(gain, centers))
  entries.sort_by(entry => (entry.block.street[..], entry.block.low))

  var text = "{header.town}, batch {header.number}\n"
  if entries.is_empty() { text.add("\nNo address's routing changes.\n") }
  for effect in Effect.all {
    section = entries.filter(entry => entry.effect == effect)
    if section.is_empty() { continue }

    count = section.sum(entry => entry.block.address_count())
    text.add("\n{effect.heading}: {count.with_noun("address", "addresses")}\n")
    for entry in section { text.add("  {entry.block}: {entry.text}\n") }
  }

  text
}

fn change_entry(change: Change, centers: Map<Zone, Text>) -> Entry {
  before = destination(change.was.zone, centers)
  renaming = if change.street == change.was.block.street { "" } else { "renamed {change.street}, " }
  routing = if change.zone == change.was.zone {
    "stays in {before}"
  } else {
    "from {before} to {destination(change.zone, centers)}"
  }

  Entry { effect: effect_of(change, centers), block: change.was.block, text: renaming + routing }
}

fn gain_entry(gain: Range, centers: Map<Zone, Text>) -> Entry {
  Entry {
    effect: :gain,
    block: gain.block,
    text: "from no zone to {destination(gain.zone, centers)}",
  }
}

fn effect_of(change: Change, centers: Map<Zone, Text>) -> Effect {
  match change.zone {
    none => :loss
    some(zone) if zone == change.was.zone => :new_name
    some(zone) if centers[zone] == centers[change.was.zone] => :new_zone
    some(_) => :new_center
  }
}

fn destination(zone: Zone?, centers: Map<Zone, Text>) -> Text {
  if zone is some(known) { "{centers[known]} (zone {known})" } else { "no zone" }
}
