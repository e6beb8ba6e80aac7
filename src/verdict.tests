// Compares the files with a model that keeps every address by itself, in a very small town.
import random { Rng }
import ./samples { fixed, next_batch }

const streets: List<Text> = ["ASH", "ELM", "OAK"]
const centers: List<Text> = ["CITY", "COUNTY", "COUNTY"]

data House { street: Text, number: Int }
data Span { street: Text, low: Int, high: Int, sides: Text, zone: Int }
type Step = insert(Span) | delete(Span) | retire(Span) | rename(Text, Text)

fn Span.houses(self) -> List<House> {
  var houses = List<House>()
  for number in @low..=@high {
    side = if number % 2 == 1 { "O" } else { "E" }
    if @sides == "B" or @sides == side { houses.push(House { street: @street, number }) }
  }

  houses
}

fn Span.row(self, letter: Str) -> Text { "{letter}|{@street}|{@low}|{@high}|{@sides}|{@zone}" }

fn Step.row(self) -> Text {
  match self {
    :insert(span) => span.row("I")
    :delete(span) => span.row("D")
    :retire(span) => span.row("X")
    :rename(from, to) => "N|{from}|{to}"
  }
}

// `notes` has what the account says of each house, sorted.
data Outcome { zones: Map<House, Int>, notes: List<Text> }

// Returns none if the batch should be rejected.
fn model(before: Map<House, Int>, steps: [Step]) -> Outcome? {
  var left = copy before, retired = Set<House>(), names = Map<Text, Text>()
  for step in steps {
    match step {
      :delete(span) | :retire(span) => for house in span.houses() {
        if left.swap_remove(house) != span.zone { return none }
        if step is :retire(_) { retired.add(house) }
      }
      :rename(from, to) => {
        if names.has(from) or not before.any((house, _) => house.street == from) { return none }
        names[from] = to
      }
      :insert(_) => {}
    }
  }

  var placed = left.map((house, zone) => (renamed(house, names), zone))
  for step in steps {
    :insert(span) = step else continue
    if names.has(span.street) and not names.values().has(span.street) { return none }
    placed += span.houses().map(house => (house, span.zone))
  }

  zones = Map.of_pairs(placed)
  if placed.any(((house, zone)) => zones[house] != zone) { return none }

  var notes = List<Text>(), gained = copy zones
  for house, zone in before {
    next = if retired.has(house) { house } else { renamed(house, names) }
    if not zones.has(next) and not retired.has(house) { return none }
    if next != house or zones.get(next) != zone {
      notes.push(note(house, zone, next, zones.get(next)))
    }

    gained.swap_remove(next)
  }

  notes += gained.map((house, zone) => note(house, none, house, zone))
  Outcome { zones, notes: notes.sorted() }
}

fn renamed(house: House, names: Map<Text, Text>) -> House {
  House { ..house, street: names.get(house.street) else house.street }
}

fn note(house: House, was: Int?, next: House, now: Int?) -> Text {
  heading = match (was, now) {
    (none, _) => "Gain an answering center"
    (_, none) => "Lose their answering center"
    (some(a), some(b)) if centers[a] != centers[b] => "Change answering center"
    _ if was != now => "Change zone, with the same answering center"
    else => "Change street name only"
  }

  renaming = if next == house { "" } else { "renamed {next.street}, " }
  routing = if was == now { "stays in {place(now)}" } else { "from {place(was)} to {place(now)}" }
  "{house} {heading}: {renaming}{routing}"
}

fn place(zone: Int?) -> Text {
  zone.map(known => "{centers[known]} (zone {known})") else "no zone"
}

fn number(digits: Str) -> Int { digits.to_int() else panic("expected a number") }

fn read_back(files: Accepted) -> Outcome {
  var zones = Map<House, Int>(), notes = List<Text>(), heading = ""
  for line in files.guide.lines() {
    ["R", street, low, high, sides, zone] = line.words().list() else continue
    span = Span { street, low: number(low), high: number(high), sides, zone: number(zone) }
    for house in span.houses() { expect zones.put(house, span.zone) is none }
  }

  for line in files.account.lines() {
    (subject, some(words)) = line.cut(':') else continue
    if not line.starts_with("  ") {
      heading = subject
      continue
    }

    parts = subject.replace("-", " ").upper_ascii()
    [street, low, high, sides] = parts.words().list() else panic("expected a range")
    span = Span { street, low: number(low), high: number(high), sides: sides[..1], zone: 0 }
    notes += span.houses().map(house => "{house} {heading}:{words}")
  }

  Outcome { zones, notes: notes.sorted() }
}

fn random_span(edit rng: Rng) -> Span {
  low = rng.below(16)
  high = low + rng.below(9)
  sides = if low == high { "B" } else { ["O", "E", "B"][rng.below(3)] }
  Span { street: streets[rng.below(3)], low, high, sides, zone: rng.below(3) }
}

// Most random removals would be rejected at once, so this looks for one that fits.
fn likely_removal(edit rng: Rng, town: Map<House, Int>) -> Span {
  for _ in 0..80 {
    span = random_span(edit rng)
    if span.houses().all(house => town.get(house) == span.zone) { return span }
  }

  random_span(edit rng)
}

fn random_steps(edit rng: Rng, town: Map<House, Int>) -> List<Step> {
  var steps = List<Step>()
  for _ in 0..=rng.below(4) {
    match rng.below(6) {
      0 => steps.push(:insert(random_span(edit rng)))
      1 => steps.push(:rename(streets[rng.below(3)], streets[rng.below(3)]))
      2 => steps.push(:retire(likely_removal(edit rng, town)))
      3 => steps.push(:delete(likely_removal(edit rng, town)))
      else => {
        span = likely_removal(edit rng, town)
        steps.push(:delete(span))
        steps.push(:insert(Span { ..span, high: span.high + rng.below(3), zone: rng.below(3) }))
      }
    }
  }

  rng.shuffle(edit steps)
  steps
}

test "the verdict, the new guide and the account agree with the model" {
  var rng = random.new(each(1..=4)), accepted = 0
  rounds = 1000
  for _ in 0..rounds {
    var rows: List<Text> = ["Z|0|CITY", "Z|1|COUNTY", "Z|2|COUNTY", "C|ASHBY|6"]
    var town = Map<House, Int>()
    for _ in 0..8 {
      span = random_span(edit rng)
      if span.houses().any(house => town.has(house) and town[house] != span.zone) { continue }
      rows.push(span.row("R"))
      for house in span.houses() { town[house] = span.zone }
    }

    steps = random_steps(edit rng, town)
    match judge(guide.parse(fixed(rows)), next_batch(steps.map(step => step.row()))) {
      :rejected(_) => expect model(town, steps) is none
      :accepted(files) => {
        accepted += 1
        expect model(town, steps) == read_back(files)
        expect guide.parse(files.guide).file() == files.guide
      }
    }
  }

  // Both verdicts have to be common, or the comparison would show little.
  expect rounds / 5 < accepted < rounds * 4 / 5
}

const town_names: List<Text> = ["CAREY", "ASHBY", "BOLTON"]

// One town's part of the files.
fn files_of(town: Size, files: Accepted) -> Accepted {
  Accepted { ..files, guide: files.guide.split_text("\nC ").list()[town + 1] }
}

test "towns that share street names keep their own ranges, batch after batch" {
  var rng = random.new(each(1..=4)), accepted = 0
  var file =
    fixed(["Z|0|CITY", "Z|1|COUNTY", "Z|2|COUNTY"]) + fixed(town_names.map(name => "C|{name}|0"))
  var towns = town_names.map(_ => Map<House, Int>()), last_batches = town_names.map(_ => 0)
  rounds = 300
  for _ in 0..rounds {
    sender = rng.below(towns.size)
    steps = if rng.below(3) == 0 {
      [Step.insert(random_span(edit rng))]
    } else {
      random_steps(edit rng, towns[sender])
    }

    next = last_batches[sender] + 1
    sent = fixed(["H|{town_names[sender]}|{next}"])
      + fixed(steps.map(step => step.row()))
      + fixed(["T|{next}|{steps.size}"])
    expected = model(towns[sender], steps)
    :accepted(files) = judge(guide.parse(file), sent) else {
      expect expected is none
      continue
    }

    found = read_back(files_of(sender, files))
    expect expected == found
    towns[sender] = found.zones
    for at, town in towns { expect read_back(files_of(at, files)).zones == town }
    expect judge(guide.parse(files.guide), sent) is :rejected(_)

    file = files.guide
    last_batches[sender] = next
    accepted += 1
  }

  expect accepted > rounds / 10
}
