// Compares the files with a model that keeps every address by itself, in very small towns.
import random { Rng }
import ./samples { fixed, framed, next_batch }

const streets: List<Text> = ["ASH", "ELM", "OAK"]
const usual_centers: List<Text> = ["CITY", "COUNTY", "COUNTY"]
const town_names: List<Text> = ["CAREY", "ASHBY", "BOLTON"]

data House { town: Text, street: Text, number: Int }
data Span { town: Text, street: Text, low: Int, high: Int, sides: Text, zone: Int }

type Step =
  | insert(Span)
  | delete(Span)
  | retire(Span)
  | rename(Text, Text)
  | move(Span, first: House, zone: Int)
  | add_zone(zone: Int, center: Text)

fn Span.houses(self) -> List<House> {
  var houses = List<House>()
  for number in @low..=@high {
    side = if number % 2 == 1 { "O" } else { "E" }
    if @sides == "B" or @sides == side {
      houses.push(House { town: @town, street: @street, number })
    }
  }

  houses
}

fn Span.row(self, letter: Str) -> Text { "{letter}|{@street}|{@low}|{@high}|{@sides}|{@zone}" }

fn Step.row(self) -> Text {
  match self {
    :insert(span) => span.row("I")
    :delete(span) => span.row("D")
    :retire(span) => span.row("X")
    :rename(from, to) => "N|{from}|{to}"
    :add_zone(zone, center) => "Z|{zone}|{center}"
    :move(span, first, zone) => {
      // The sender's own town is sometimes named, and sometimes left blank.
      town = if first.town == span.town and zone > 0 { "" } else { first.town }
      "{span.row("M")}|{first.street}|{first.number}|{zone}|{town}"
    }
  }
}

// `notes` has what the account says of each house, sorted.
data Outcome {
  centers: List<(Int, Text)>,
  zones: Map<House, Int>,
  announced: List<Text>,
  notes: List<Text>,
}

type Answer =
  | accepted(Outcome)
  | shares_addresses(lines: List<Int>)  // These lines get E42.
  | has_another_fault

fn model(
  old_centers: Map<Int, Text>,
  before: Map<House, Int>,
  sender: Text,
  steps: [Step],
) -> Answer {
  centers = centers_after(old_centers, steps) else return :has_another_fault
  plan = Plan.of(before, sender, steps) else return :has_another_fault
  if not plan.may_add(centers) { return :has_another_fault }

  sharing = plan.lines_that_share(steps)
  if not sharing.is_empty() { return :shares_addresses(sharing) }

  zones = plan.zones_after() else return :has_another_fault
  if not plan.is_covered_by(zones) { return :has_another_fault }

  :accepted(Outcome {
    centers: centers.into_list().sorted(),
    zones,
    announced: new_zone_lines(old_centers, centers) + new_street_lines(before, zones),
    notes: plan.notes(centers, zones),
  })
}

// This is none if a zone is on two lines, or would get another center.
fn centers_after(old_centers: Map<Int, Text>, steps: [Step]) -> Map<Int, Text>? {
  var centers = copy old_centers, seen = Set<Int>()
  for step in steps {
    :add_zone(zone, center) = step else continue
    if seen.has(zone) or centers.get_or_insert(zone, center) != center { return none }
    seen.add(zone)
  }

  centers
}

// What a batch asks for, house by house.
data Plan {
  before: Map<House, Int>,
  sender: Text,
  left: Map<House, Int>,  // what no step deletes, retires or moves
  retired: Set<House> = Set(),
  moved: Map<House, House> = Map(),
  added: List<(House, Int)> = [],          // what's inserted, and where moved houses arrive
  names: Map<(Text, Text), Text> = Map(),  // each new name, by its town and its old name
}

// This is none if a step names a house or a street that isn't there, or that another step has used.
fn Plan.of(before: Map<House, Int>, sender: Text, steps: [Step]) -> Plan? {
  var plan = Plan { before, sender, left: before }
  for step in steps {
    if step is :delete(span) | :retire(span) | :move(span, _, _) {
      for house in span.houses() {
        if plan.left.swap_remove(house) != span.zone { return none }
      }
    }

    match step {
      :insert(span) => plan.added += span.houses().map(house => (house, span.zone))
      :retire(span) => plan.retired.extend(span.houses())
      :move(span, first, zone) => plan.move(span.houses(), first, zone)
      :rename(from, to) => {
        if plan.names.has((sender, from)) or not has_street(before, sender, from) { return none }
        plan.names[(sender, from)] = to
      }
      :delete(_) | :add_zone(_, _) => {}
    }
  }

  plan
}

fn Plan.move(edit self, houses: [House], first: House, zone: Int) {
  for house in houses {
    @moved[house] = House { ..first, number: first.number + house.number - houses[0].number }
    @added.push((@moved[house], zone))
  }
}

fn has_street(zones: Map<House, Int>, town: Text, street: Text) -> Bool {
  zones.any((house, _) => house.town == town and house.street == street)
}

// Whether everything that's added has a known zone, and a name that the batch doesn't do away with.
fn Plan.may_add(self, centers: Map<Int, Text>) -> Bool {
  @added.all(((house, zone)) => {
    is_renamed_away =
      @names.has((house.town, house.street)) and not @names.values().has(house.street)
    centers.has(zone) and not is_renamed_away
  })
}

fn Plan.renamed(self, house: House) -> House {
  House { ..house, street: @names.get((house.town, house.street)) else house.street }
}

// A retired house keeps its address, which is where the account looks for it.
fn Plan.next_address(self, house: House) -> House {
  if @retired.has(house) { house } else { @moved.get(house) else @renamed(house) }
}

fn Plan.lines_that_share(self, steps: [Step]) -> List<Int> {
  var occupants = Map<House, Int>(), lines = List<Int>()
  for house, _ in @before {
    if not @retired.has(house) { occupants.increment(@next_address(house)) }
  }

  for at, step in steps {
    if @houses_sent_by(step).any(house => occupants[@next_address(house)] > 1) {
      lines.push(at + 2)
    }
  }

  lines
}

fn Plan.houses_sent_by(self, step: Step) -> List<House> {
  match step {
    :move(span, _, _) => span.houses()
    :rename(from, to) if from != to => {
      on_street = @before.keys().filter(house => house.town == @sender and house.street == from)
      on_street.filter(house => not @retired.has(house) and not @moved.has(house))
    }
    else => []
  }
}

// This is none if an address would have two zones.
fn Plan.zones_after(self) -> Map<House, Int>? {
  placed = @left.map((house, zone) => (@renamed(house), zone)) + @added
  zones = Map.of_pairs(placed)
  if placed.all(((house, zone)) => zones[house] == zone) { zones } else { none }
}

fn Plan.is_covered_by(self, zones: Map<House, Int>) -> Bool {
  @before.all((house, _) => @retired.has(house) or zones.has(@next_address(house)))
}

fn new_zone_lines(old_centers: Map<Int, Text>, centers: Map<Int, Text>) -> List<Text> {
  zones = centers.keys().filter(zone => not old_centers.has(zone))
  zones.sorted().map(zone => "New zone {zone}: {centers[zone]}")
}

fn new_street_lines(before: Map<House, Int>, after: Map<House, Int>) -> List<Text> {
  var lines = List<Text>()
  for town in town_names {
    for street in streets {
      if has_street(after, town, street) and not has_street(before, town, street) {
        lines.push("New street in {town}: {street}")
      }
    }
  }

  lines
}

fn Plan.notes(self, centers: Map<Int, Text>, zones: Map<House, Int>) -> List<Text> {
  var notes = List<Text>(), gained = copy zones
  for house, zone in @before {
    next = @next_address(house)
    if next != house or zones.get(next) != zone {
      notes.push(note(centers, house, zone, next, zones.get(next), is_moved: @moved.has(house)))
    }

    gained.swap_remove(next)
  }

  notes += gained.map((house, zone) => note(centers, house, none, house, zone, is_moved: false))
  notes.sorted()
}

fn note(
  centers: Map<Int, Text>,
  house: House,
  was: Int?,
  next: House,
  now: Int?,
  is_moved: Bool,
) -> Text {
  heading = match (was, now) {
    (none, _) => "Gain an answering center"
    (_, none) => "Lose their answering center"
    (some(a), some(b)) if centers[a] != centers[b] => "Change answering center"
    _ if was != now => "Change zone, with the same answering center"
    _ if is_moved => "Change address only"
    else => "Change street name only"
  }

  renaming = if next == house {
    ""
  } else if is_moved {
    "becomes {next}, "
  } else {
    "renamed {next.street}, "
  }

  (from, to) = (place(centers, was), place(centers, now))
  routing = if was == now { "stays in {to}" } else { "from {from} to {to}" }
  "{house} {heading}: {renaming}{routing}"
}

fn place(centers: Map<Int, Text>, zone: Int?) -> Text {
  zone.map(known => "{centers[known]} (zone {known})") else "no zone"
}

fn number(digits: Str) -> Int { digits.to_int() else panic("expected a number") }

fn read_back(verdict: Verdict, sender: Text) -> Answer {
  match verdict {
    :accepted(files) => :accepted(Outcome {
      centers: centers_in(files.guide),
      zones: zones_in(files.guide),
      announced: files.account.lines()
        .filter(line => line.starts_with("New"))
        .map(line => "{line}"),
      notes: notes_in(files.account, sender),
    })
    :rejected(rejected) => {
      sharing = rejected.file().lines().filter(line => line.starts_with("E42"))
      if sharing.is_empty() { return :has_another_fault }
      :shares_addresses(sharing.map(line => number(line[4..11])))
    }
  }
}

fn centers_in(file: Str) -> List<(Int, Text)> {
  file.lines()
    .filter(line => line.starts_with("Z"))
    .map(line => (number(line[2..7]), "{line[8..]}"))
}

fn zones_in(file: Str) -> Map<House, Int> {
  var zones = Map<House, Int>(), town = ""
  for line in file.lines() {
    words = line.words().list()
    if words is ["C", name, _] { town = name }
    ["R", street, low, high, sides, zone] = words else continue
    span = Span { town, street, low: number(low), high: number(high), sides, zone: number(zone) }
    for house in span.houses() { expect zones.put(house, span.zone) is none }
  }

  zones
}

fn notes_in(file: Str, sender: Text) -> List<Text> {
  var notes = List<Text>(), heading = ""
  for line in file.lines() {
    (subject, some(words)) = line.cut(':') else continue
    if not line.starts_with("  ") {
      heading = subject
      continue
    }

    houses = houses_in(subject, sender)
    if words.strip_prefix(" becomes ") is some(rest) and rest.cut(',') is (range, some(routing)) {
      arrived = houses_in(range, sender)
      expect arrived.size == houses.size
      for at, house in houses {
        notes.push("{house} {heading}: becomes {arrived[at]},{routing}")
      }
    } else {
      notes += houses.map(house => "{house} {heading}:{words}")
    }
  }

  notes.sorted()
}

// Reads a range such as "ELM 1-9 odd" or "ELM 1-9 odd in CAREY".
fn houses_in(text: Str, sender: Text) -> List<House> {
  (range, town) = text.cut_text(" in ")
  expect town != sender
  parts = range.replace("-", " ").upper_ascii()
  [street, low, high, sides] = parts.words().list() else panic("expected a range")
  span = Span {
    town: town else sender,
    street,
    low: number(low),
    high: number(high),
    sides: sides[..1],
    zone: 0,
  }

  span.houses()
}

fn random_span(edit rng: Rng, town: Text) -> Span {
  low = rng.below(16)
  high = low + rng.below(9)
  sides = if low == high { "B" } else { ["O", "E", "B"][rng.below(3)] }
  Span { town, street: streets[rng.below(3)], low, high, sides, zone: rng.below(3) }
}

// Most random removals would be rejected at once, so this looks for one that fits.
fn likely_removal(edit rng: Rng, zones: Map<House, Int>, town: Text) -> Span {
  for _ in 0..80 {
    span = random_span(edit rng, town)
    if span.houses().all(house => zones.get(house) == span.zone) { return span }
  }

  random_span(edit rng, town)
}

fn random_steps(edit rng: Rng, zones: Map<House, Int>, town: Text) -> List<Step> {
  var steps = List<Step>()
  for _ in 0..=rng.below(4) {
    match rng.below(6) {
      0 => steps.push(:insert(random_span(edit rng, town)))
      1 => steps.push(:rename(streets[rng.below(3)], streets[rng.below(3)]))
      2 => steps.push(:retire(likely_removal(edit rng, zones, town)))
      3 => steps.push(:delete(likely_removal(edit rng, zones, town)))
      else => {
        span = likely_removal(edit rng, zones, town)
        steps.push(:delete(span))
        steps.push(:insert(Span { ..span, high: span.high + rng.below(3), zone: rng.below(3) }))
      }
    }
  }

  rng.shuffle(edit steps)
  steps
}

fn random_steps_with_moves(edit rng: Rng, zones: Map<House, Int>, town: Text) -> List<Step> {
  var steps = random_steps(edit rng, zones, town)
  steps.truncate(rng.below(3))
  for _ in 0..=rng.below(2) {
    span = likely_removal(edit rng, zones, town)
    other = likely_removal(edit rng, zones, town)
    (here, there) = (span.houses()[0], other.houses()[0])
    anywhere = random_span(edit rng, town).houses()[0]
    zone = rng.below(3)
    match rng.below(7) {
      0 => steps.push(:move(span, House { ..here, number: here.number + rng.below(2) }, zone))
      1 => steps += [:move(span, there, zone), :move(other, here, zone)]
      2 => steps += [:move(span, there, zone), :retire(other)]
      3 => steps += [:move(span, anywhere, zone), :insert(span)]
      else => steps.push(:move(span, House { ..anywhere, town: town_names[rng.below(3)] }, zone))
    }
  }

  rng.shuffle(edit steps)
  steps
}

// Now and then a zone is listed twice, or with an unusual center.
fn add_random_zones(edit rng: Rng, edit steps: List<Step>) {
  for zone, center in usual_centers {
    if rng.below(10) > 0 { steps.push(:add_zone(zone, center)) }
  }

  if rng.below(10) == 0 {
    steps.push(:add_zone(rng.below(3), usual_centers[rng.below(3)]))
  }

  rng.shuffle(edit steps)
}

test "the verdict, the new guide and the account agree with the model" {
  var rng = random.new(each(1..=4)), accepted = 0
  with_moves = each(false, true)
  with_zone_lines = each(false, true)
  rounds = 1000
  for _ in 0..rounds {
    missing = if with_zone_lines { some(rng.below(3)) } else { none }
    centers = Map.of([0, 1, 2].filter(zone => zone != missing), zone => (zone, usual_centers[zone]))
    var rows = centers.map((zone, center) => "Z|{zone}|{center}")
    var zones = Map<House, Int>()
    for town in town_names {
      rows.push("C|{town}|6")
      tries = if town == "ASHBY" { 8 } else { 2 }
      for _ in 0..tries {
        span = random_span(edit rng, town)
        if span.zone == missing { continue }
        if span.houses().any(house => zones.has(house) and zones[house] != span.zone) { continue }
        rows.push(span.row("R"))
        for house in span.houses() { zones[house] = span.zone }
      }
    }

    var steps = if with_moves {
      random_steps_with_moves(edit rng, zones, "ASHBY")
    } else {
      random_steps(edit rng, zones, "ASHBY")
    }

    if with_zone_lines { add_random_zones(edit rng, edit steps) }
    verdict = judge(guide.parse(fixed(rows)), next_batch(steps.map(step => step.row())))
    expect read_back(verdict, "ASHBY") == model(centers, zones, "ASHBY", steps)
    if verdict is :accepted(files) {
      accepted += 1
      expect guide.parse(files.guide).file() == files.guide
    }
  }

  // Both verdicts have to be common, or the comparison would show little.
  expect rounds / 5 < accepted < rounds * 4 / 5
}

test "towns that share street names keep their own ranges, batch after batch" {
  var rng = random.new(each(1..=4)), accepted = 0
  with_moves = each(false, true)
  with_zone_lines = each(false, true)
  first_zones = if with_zone_lines { "" } else { fixed(["Z|0|CITY", "Z|1|COUNTY", "Z|2|COUNTY"]) }
  var file = first_zones + fixed(town_names.map(name => "C|{name}|0"))
  var zones = Map<House, Int>(), last_batches = Map.of(town_names, name => (name, 0))
  rounds = 300
  for _ in 0..rounds {
    sender = town_names[rng.below(town_names.size)]
    var steps = if rng.below(3) == 0 {
      [Step.insert(random_span(edit rng, sender))]
    } else if with_moves {
      random_steps_with_moves(edit rng, zones, sender)
    } else {
      random_steps(edit rng, zones, sender)
    }

    if with_zone_lines { add_random_zones(edit rng, edit steps) }
    next = last_batches[sender] + 1
    sent = framed(sender, next, steps.map(step => step.row()))
    verdict = judge(guide.parse(file), sent)
    expect read_back(verdict, sender) == model(Map.of_pairs(centers_in(file)), zones, sender, steps)
    :accepted(files) = verdict else continue
    expect judge(guide.parse(files.guide), sent) is :rejected(_)

    file = files.guide
    zones = zones_in(file)
    last_batches[sender] = next
    accepted += 1
  }

  expect accepted > rounds / 10
}
