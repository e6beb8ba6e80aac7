// Compares the files with a model that keeps every address by itself, in very small towns.
import random { Rng }
import ./samples { fixed, framed, next_batch }

const streets: List<Text> = ["ASH", "ELM", "OAK"]
const usual_centers: List<Text> = ["CITY", "COUNTY", "COUNTY"]
const town_names: List<Text> = ["CAREY", "ASHBY", "BOLTON"]

data House { town: Text, street: Text, number: Int }
data Span { town: Text, street: Text, low: Int, high: Int, sides: Text, zone: Int }

type Step =
  | insert(Span)
  | delete(Span)
  | retire(Span)
  | rename(Text, Text)
  | move(Span, first: House, zone: Int)
  | list(zone: Int, center: Text)

fn Span.houses(self) -> List<House> {
  var houses = List<House>()
  for number in @low..=@high {
    side = if number % 2 == 1 { "O" } else { "E" }
    if @sides == "B" or @sides == side {
      houses.push(House { town: @town, street: @street, number })
    }
  }

  houses
}

fn Span.row(self, letter: Str) -> Text { "{letter}|{@street}|{@low}|{@high}|{@sides}|{@zone}" }

fn Step.row(self) -> Text {
  match self {
    :insert(span) => span.row("I")
    :delete(span) => span.row("D")
    :retire(span) => span.row("X")
    :rename(from, to) => "N|{from}|{to}"
    :list(zone, center) => "Z|{zone}|{center}"
    :move(span, first, zone) => {
      // The sender's own town is sometimes named, and sometimes left blank.
      town = if first.town == span.town and zone > 0 { "" } else { first.town }
      "{span.row("M")}|{first.street}|{first.number}|{zone}|{town}"
    }
  }
}

// `notes` has what the account says of each house, sorted.
data Outcome {
  centers: List<(Int, Text)>,
  zones: Map<House, Int>,
  announced: List<Text>,
  notes: List<Text>,
}

// A rejection has the lines that get E42.
type Answer = accepted(Outcome) | rejected(List<Int>)

fn model(
  old_centers: Map<Int, Text>,
  before: Map<House, Int>,
  sender: Text,
  steps: [Step],
) -> Answer {
  var centers = copy old_centers, listed = Set<Int>()
  var left = copy before, retired = Set<House>(), names = Map<(Text, Text), Text>()
  for step in steps {
    match step {
      :delete(span) | :retire(span) | :move(span, _, _) => for house in span.houses() {
        if left.swap_remove(house) != span.zone { return :rejected([]) }
        if step is :retire(_) { retired.add(house) }
      }
      :rename(from, to) => {
        is_known = before.any((house, _) => house.town == sender and house.street == from)
        if names.has((sender, from)) or not is_known { return :rejected([]) }
        names[(sender, from)] = to
      }
      :list(zone, center) => {
        if listed.has(zone) or centers.get_or_insert(zone, center) != center {
          return :rejected([])
        }

        listed.add(zone)
      }
      :insert(_) => {}
    }
  }

  var added = List<(House, Int)>(), moved = Map<House, House>()
  for step in steps {
    if step is :insert(span) { added += span.houses().map(house => (house, span.zone)) }
    :move(span, first, zone) = step else continue
    houses = span.houses()
    for house in houses {
      moved[house] = House { ..first, number: first.number + house.number - houses[0].number }
      added.push((moved[house], zone))
    }
  }

  for (house, zone) in added {
    if not centers.has(zone) { return :rejected([]) }
    if names.has((house.town, house.street)) and not names.values().has(house.street) {
      return :rejected([])
    }
  }

  var occupants = Map<House, Int>()
  for house, _ in before {
    if not retired.has(house) {
      occupants.increment(moved.get(house) else renamed(house, names))
    }
  }

  var sharing = List<Int>()
  for at, step in steps {
    if step is :move(span, _, _) and span.houses().any(house => occupants[moved[house]] > 1) {
      sharing.push(at + 2)
    }

    if step is :rename(from, to) and from != to {
      on_street = before.keys().filter(house => house.town == sender and house.street == from)
      staying = on_street.filter(house => not retired.has(house) and not moved.has(house))
      if staying.any(house => occupants[renamed(house, names)] > 1) { sharing.push(at + 2) }
    }
  }

  if not sharing.is_empty() { return :rejected(sharing) }

  placed = left.map((house, zone) => (renamed(house, names), zone)) + added
  zones = Map.of_pairs(placed)
  if placed.any(((house, zone)) => zones[house] != zone) { return :rejected([]) }

  var notes = List<Text>(), gained = copy zones
  for house, zone in before {
    next = if retired.has(house) { house } else { moved.get(house) else renamed(house, names) }
    if not zones.has(next) and not retired.has(house) { return :rejected([]) }
    if next != house or zones.get(next) != zone {
      notes.push(note(centers, house, zone, next, zones.get(next), is_moved: moved.has(house)))
    }

    gained.swap_remove(next)
  }

  notes += gained.map((house, zone) => note(centers, house, none, house, zone, is_moved: false))
  in_order = centers.into_list().sorted()
  var announced = in_order
    .filter(((zone, _)) => not old_centers.has(zone))
    .map(((zone, center)) => "New zone {zone}: {center}")
  for town in town_names {
    for street in streets {
      is_on_it = zones.any((house, _) => house.town == town and house.street == street)
      was_on_it = before.any((house, _) => house.town == town and house.street == street)
      if is_on_it and not was_on_it { announced.push("New street in {town}: {street}") }
    }
  }

  :accepted(Outcome { centers: in_order, zones, announced, notes: notes.sorted() })
}

fn renamed(house: House, names: Map<(Text, Text), Text>) -> House {
  House { ..house, street: names.get((house.town, house.street)) else house.street }
}

fn note(
  centers: Map<Int, Text>,
  house: House,
  was: Int?,
  next: House,
  now: Int?,
  is_moved: Bool,
) -> Text {
  heading = match (was, now) {
    (none, _) => "Gain an answering center"
    (_, none) => "Lose their answering center"
    (some(a), some(b)) if centers[a] != centers[b] => "Change answering center"
    _ if was != now => "Change zone, with the same answering center"
    _ if is_moved => "Change address only"
    else => "Change street name only"
  }

  renaming = if next == house {
    ""
  } else if is_moved {
    "becomes {next}, "
  } else {
    "renamed {next.street}, "
  }

  (from, to) = (place(centers, was), place(centers, now))
  routing = if was == now { "stays in {to}" } else { "from {from} to {to}" }
  "{house} {heading}: {renaming}{routing}"
}

fn place(centers: Map<Int, Text>, zone: Int?) -> Text {
  zone.map(known => "{centers[known]} (zone {known})") else "no zone"
}

fn number(digits: Str) -> Int { digits.to_int() else panic("expected a number") }

fn read_back(verdict: Verdict, sender: Text) -> Answer {
  match verdict {
    :accepted(files) => :accepted(Outcome {
      centers: centers_in(files.guide),
      zones: zones_in(files.guide),
      announced: files.account.lines()
        .filter(line => line.starts_with("New"))
        .map(line => "{line}"),
      notes: notes_in(files.account, sender),
    })
    :rejected(rejected) => {
      sharing = rejected.file().lines().filter(line => line.starts_with("E42"))
      :rejected(sharing.map(line => number(line[4..11])))
    }
  }
}

fn centers_in(file: Str) -> List<(Int, Text)> {
  file.lines()
    .filter(line => line.starts_with("Z"))
    .map(line => (number(line[2..7]), "{line[8..]}"))
}

fn zones_in(file: Str) -> Map<House, Int> {
  var zones = Map<House, Int>(), town = ""
  for line in file.lines() {
    words = line.words().list()
    if words is ["C", name, _] { town = name }
    ["R", street, low, high, sides, zone] = words else continue
    span = Span { town, street, low: number(low), high: number(high), sides, zone: number(zone) }
    for house in span.houses() { expect zones.put(house, span.zone) is none }
  }

  zones
}

fn notes_in(file: Str, sender: Text) -> List<Text> {
  var notes = List<Text>(), heading = ""
  for line in file.lines() {
    (subject, some(words)) = line.cut(':') else continue
    if not line.starts_with("  ") {
      heading = subject
      continue
    }

    houses = houses_in(subject, sender)
    if words.strip_prefix(" becomes ") is some(rest) and rest.cut(',') is (range, some(routing)) {
      arrived = houses_in(range, sender)
      expect arrived.size == houses.size
      for at, house in houses {
        notes.push("{house} {heading}: becomes {arrived[at]},{routing}")
      }
    } else {
      notes += houses.map(house => "{house} {heading}:{words}")
    }
  }

  notes.sorted()
}

// Reads a range such as "ELM 1-9 odd" or "ELM 1-9 odd in CAREY".
fn houses_in(text: Str, sender: Text) -> List<House> {
  (range, town) = text.cut_text(" in ")
  expect town != sender
  parts = range.replace("-", " ").upper_ascii()
  [street, low, high, sides] = parts.words().list() else panic("expected a range")
  span = Span {
    town: town else sender,
    street,
    low: number(low),
    high: number(high),
    sides: sides[..1],
    zone: 0,
  }

  span.houses()
}

fn random_span(edit rng: Rng, town: Text) -> Span {
  low = rng.below(16)
  high = low + rng.below(9)
  sides = if low == high { "B" } else { ["O", "E", "B"][rng.below(3)] }
  Span { town, street: streets[rng.below(3)], low, high, sides, zone: rng.below(3) }
}

// Most random removals would be rejected at once, so this looks for one that fits.
fn likely_removal(edit rng: Rng, zones: Map<House, Int>, town: Text) -> Span {
  for _ in 0..80 {
    span = random_span(edit rng, town)
    if span.houses().all(house => zones.get(house) == span.zone) { return span }
  }

  random_span(edit rng, town)
}

fn random_steps(edit rng: Rng, zones: Map<House, Int>, town: Text) -> List<Step> {
  var steps = List<Step>()
  for _ in 0..=rng.below(4) {
    match rng.below(6) {
      0 => steps.push(:insert(random_span(edit rng, town)))
      1 => steps.push(:rename(streets[rng.below(3)], streets[rng.below(3)]))
      2 => steps.push(:retire(likely_removal(edit rng, zones, town)))
      3 => steps.push(:delete(likely_removal(edit rng, zones, town)))
      else => {
        span = likely_removal(edit rng, zones, town)
        steps.push(:delete(span))
        steps.push(:insert(Span { ..span, high: span.high + rng.below(3), zone: rng.below(3) }))
      }
    }
  }

  rng.shuffle(edit steps)
  steps
}

fn random_steps_with_moves(edit rng: Rng, zones: Map<House, Int>, town: Text) -> List<Step> {
  var steps = random_steps(edit rng, zones, town)
  steps.truncate(rng.below(3))
  for _ in 0..=rng.below(2) {
    span = likely_removal(edit rng, zones, town)
    other = likely_removal(edit rng, zones, town)
    (here, there) = (span.houses()[0], other.houses()[0])
    anywhere = random_span(edit rng, town).houses()[0]
    zone = rng.below(3)
    match rng.below(7) {
      0 => steps.push(:move(span, House { ..here, number: here.number + rng.below(2) }, zone))
      1 => steps += [:move(span, there, zone), :move(other, here, zone)]
      2 => steps += [:move(span, there, zone), :retire(other)]
      3 => steps += [:move(span, anywhere, zone), :insert(span)]
      else => steps.push(:move(span, House { ..anywhere, town: town_names[rng.below(3)] }, zone))
    }
  }

  rng.shuffle(edit steps)
  steps
}

// Now and then a zone is listed twice, or with an unusual center.
fn add_random_listings(edit rng: Rng, edit steps: List<Step>) {
  for zone, center in usual_centers {
    if rng.below(10) > 0 { steps.push(:list(zone, center)) }
  }

  if rng.below(10) == 0 { steps.push(:list(rng.below(3), usual_centers[rng.below(3)])) }
  rng.shuffle(edit steps)
}

test "the verdict, the new guide and the account agree with the model" {
  var rng = random.new(each(1..=4)), accepted = 0
  with_moves = each(false, true)
  with_listings = each(false, true)
  rounds = 1000
  for _ in 0..rounds {
    missing = if with_listings { some(rng.below(3)) } else { none }
    centers = Map.of([0, 1, 2].filter(zone => zone != missing), zone => (zone, usual_centers[zone]))
    var rows = centers.map((zone, center) => "Z|{zone}|{center}")
    var zones = Map<House, Int>()
    for town in town_names {
      rows.push("C|{town}|6")
      tries = if town == "ASHBY" { 8 } else { 2 }
      for _ in 0..tries {
        span = random_span(edit rng, town)
        if span.zone == missing { continue }
        if span.houses().any(house => zones.has(house) and zones[house] != span.zone) { continue }
        rows.push(span.row("R"))
        for house in span.houses() { zones[house] = span.zone }
      }
    }

    var steps = if with_moves {
      random_steps_with_moves(edit rng, zones, "ASHBY")
    } else {
      random_steps(edit rng, zones, "ASHBY")
    }

    if with_listings { add_random_listings(edit rng, edit steps) }
    verdict = judge(guide.parse(fixed(rows)), next_batch(steps.map(step => step.row())))
    expect read_back(verdict, "ASHBY") == model(centers, zones, "ASHBY", steps)
    if verdict is :accepted(files) {
      accepted += 1
      expect guide.parse(files.guide).file() == files.guide
    }
  }

  // Both verdicts have to be common, or the comparison would show little.
  expect rounds / 5 < accepted < rounds * 4 / 5
}

test "towns that share street names keep their own ranges, batch after batch" {
  var rng = random.new(each(1..=4)), accepted = 0
  with_moves = each(false, true)
  with_listings = each(false, true)
  first_zones = if with_listings { "" } else { fixed(["Z|0|CITY", "Z|1|COUNTY", "Z|2|COUNTY"]) }
  var file = first_zones + fixed(town_names.map(name => "C|{name}|0"))
  var zones = Map<House, Int>(), last_batches = Map.of(town_names, name => (name, 0))
  rounds = 300
  for _ in 0..rounds {
    sender = town_names[rng.below(town_names.size)]
    var steps = if rng.below(3) == 0 {
      [Step.insert(random_span(edit rng, sender))]
    } else if with_moves {
      random_steps_with_moves(edit rng, zones, sender)
    } else {
      random_steps(edit rng, zones, sender)
    }

    if with_listings { add_random_listings(edit rng, edit steps) }
    next = last_batches[sender] + 1
    sent = framed(sender, next, steps.map(step => step.row()))
    verdict = judge(guide.parse(file), sent)
    expect read_back(verdict, sender) == model(Map.of_pairs(centers_in(file)), zones, sender, steps)
    :accepted(files) = verdict else continue
    expect judge(guide.parse(files.guide), sent) is :rejected(_)

    file = files.guide
    zones = zones_in(file)
    last_batches[sender] = next
    accepted += 1
  }

  expect accepted > rounds / 10
}
