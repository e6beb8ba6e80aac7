// Draws streets, and spells them in the recognized ways, without the program's own tables.
import random { Rng }
import ./guide
import ./names { standard_street }
import ./samples { ashby_guide, counted, next_batch }
import ./verdict

// A word is its spellings, with | between them and the standard one first. Commas separate words.
const directions = "N|North, S|South, E|East, W|West, NE|Northeast|N.E., NW|Northwest|N.W., "
  + "SE|Southeast|S.E., SW|Southwest|S.W."

const titles = "DR|Doctor, FT|Fort, MT|Mount, ST|Saint"
const us = "US|U.S.|U. S.|U S"

// A type's second spelling is the standard one inside a name.
const route_types = "HWY|HIGHWAY|Hiway, RTE|ROUTE|Rt"

const types = route_types
  + ", ALY|ALLEY, AVE|AVENUE|Av|Aven|Avn, BLVD|BOULEVARD|Boul|Blv, "
  + "BYP|BYPASS, CIR|CIRCLE|Circ|Crcl, CT|COURT|Crt, CV|COVE, CRES|CRESCENT, XING|CROSSING, "
  + "DR|DRIVE|Drv, EXPY|EXPRESSWAY|Expwy, EXT|EXTENSION|Extn, FWY|FREEWAY|Frwy, HTS|HEIGHTS, "
  + "LN|LANE, PKWY|PARKWAY|Pky, PL|PLACE, PLZ|PLAZA, PT|POINT, RD|ROAD, SQ|SQUARE|Sqr, "
  + "ST|STREET|Str, TER|TERRACE|Terr, TRL|TRAIL, TPKE|TURNPIKE|Trnpk"

const ordinals = "1ST|First, 2ND|Second, 3RD|Third, 4TH|Fourth, 5TH|Fifth, 6TH|Sixth, "
  + "7TH|Seventh, 8TH|Eighth, 9TH|Ninth, 10TH|Tenth, 11TH|Eleventh, 12TH|Twelfth, "
  + "13TH|Thirteenth, 14TH|Fourteenth, 15TH|Fifteenth, 16TH|Sixteenth, 17TH|Seventeenth, "
  + "18TH|Eighteenth, 19TH|Nineteenth, 20TH|Twentieth"

const nouns = "ELM, FOX, BEND|Bnd, BRIDGE|Brg, BROOK|Brk, COMMONS|Cmns, CREEK|Crk, "
  + "CAUSEWAY|Cswy, CENTER|Ctr, ESTATES|Ests, GARDENS|Gdns, GLEN|Gln, GROVE|Grv, HARBOR|Hbr, "
  + "HILL|Hl, HILLS|Hls, HOLLOW|Holw, JUNCTION|Jct, LAKE|Lk, LANDING|Lndg, MEADOW|Mdw, "
  + "MEADOWS|Mdws, MANOR|Mnr, MOUNTAIN|Mtn, RIDGE|Rdg, SPRING|Spg, SPRINGS|Spgs, STATION|Sta, "
  + "TRACE|Trce, VILLAGE|Vlg, VALLEY|Vly, VIEW|Vw, WAY|Wy"

fn pick(edit rng: Rng, choices: Str, separator: Str = ", ") -> Text {
  options = choices.split_text(separator).list()
  options[rng.below(options.size)]
}

// The same type, as a word of the name.
fn in_name(kind: Str) -> Text { "{kind.split('|').list()[1]}|{kind}" }

data Street { words: List<Text> }

fn random_street(edit rng: Rng) -> Street {
  var words: List<Text> = match rng.below(9) {
    0 => [pick(edit rng, ordinals)]
    1 => [pick(edit rng, ordinals), pick(edit rng, nouns)]
    2 => [pick(edit rng, nouns)]
    3 => [pick(edit rng, nouns), pick(edit rng, nouns), pick(edit rng, nouns)]
    4 => [pick(edit rng, titles), pick(edit rng, nouns)]
    5 => [pick(edit rng, nouns), in_name(pick(edit rng, route_types)), "5"]
    6 => [us, "{rng.below(10)}{pick(edit rng, "|1|A", "|")}"]
    7 => [us, in_name(pick(edit rng, route_types)), "1"]
    else => [pick(edit rng, nouns), us, in_name(pick(edit rng, route_types)), "20"]
  }

  match rng.below(5) {
    0 | 1 => words.push(pick(edit rng, types))
    2 if words.size == 1 => words.extend([in_name(pick(edit rng, types)), pick(edit rng, types)])
    3 if words.size == 1 => words.extend([us, pick(edit rng, route_types)])
    else => {}
  }

  if rng.below(3) == 0 { words.insert(0, pick(edit rng, directions)) }
  if rng.below(3) == 0 { words.push(pick(edit rng, directions)) }
  Street { words }
}

fn Street.standard(self) -> Text { @words.map(word => word.cut('|').0).join(" ") }

// Any spelling that fits in a street's field, with one of `gaps` after each word.
fn Street.spelled(self, edit rng: Rng, gaps: Str = " | |  |. |,") -> Text {
  loop {
    var text = ""
    for word in @words {
      text.add(pick(edit rng, word, "|") + pick(edit rng, gaps, "|"))
    }

    if text.size <= 48 {
      return if rng.below(4) == 0 { text.lower_ascii() } else { text }
    }
  }
}

// The new guide and its account, or the rejections.
fn run(ranges: [Text], changes: [Text]) -> Text {
  match verdict.judge(guide.parse(ashby_guide(6, ranges)), next_batch(changes)) {
    :accepted(files) => files.guide + files.account
    :rejected(rejected) => rejected.file()
  }
}

const rounds = 2000

test "no recognized spelling of a street lets an address have two zones" {
  var rng = random.new(1)
  for _ in 0..rounds {
    street = random_street(edit rng)
    listed = "R|{street.spelled(edit rng)}|1|9|B|1"
    other = street.spelled(edit rng)
    clash = "{street.standard()} 5-9 odd"

    expect run([listed], ["I|{other}|5|9|O|2"])
      == "E40 0000002 {clash} would be in zone 1 (the guide) and zone 2 (line 2)\n"
    expect run([listed, "R|ASH|5|9|O|2"], ["N|ASH|{other}"])
      == "E42 0000002 {clash} in ASHBY would be shared with a house that isn't moved or retired\n"
    expect run([listed, "R|{other}|5|9|O|2"], []) fails guide.BadGuide { .. }
  }
}

test "a spelling with only periods between its words is the same street, or is refused" {
  var rng = random.new(3), refused = 0
  for _ in 0..rounds {
    street = random_street(edit rng)
    listed = "R|{street.standard()}|1|9|B|1"
    spelling = street.spelled(edit rng, gaps: ".|.|..| |,")
    other = spelling.trim_end()
    clash = "{street.standard()} 5-9 odd would be in zone 1 (the guide) and zone 2 (line 2)"

    expect run([listed, "R|{other}|5|9|O|2"], []) fails guide.BadGuide { .. }
    answer = run([listed], ["I|{other}|5|9|O|2"])
    if answer == "E40 0000002 {clash}\n" { continue }

    // Only a direction that's written with periods is ever in doubt.
    expect ["N.E.", "N.W.", "S.E.", "S.W."].any(dotted => other.upper_ascii().contains(dotted))
    expect answer == "E05 0000002 set the direction in {other} apart with a blank\n"
    for change in ["D|{other}|1|9|B|1", "X|{other}|1|9|B|1", "N|{other}|ASH", "N|ASH|{other}"] {
      expect run([listed, "R|ASH|5|9|O|2"], [change]) == answer
    }

    refused += 1
  }

  expect refused > rounds / 50
}

test "every field takes any spelling, and a respelling isn't a renaming" {
  var rng = random.new(2)
  for _ in 0..rounds {
    street = random_street(edit rng)
    changes = [
      "D|{street.spelled(edit rng)}|1|9|O|1",
      "X|{street.spelled(edit rng)}|2|8|E|1",
      "N|{street.spelled(edit rng)}|{street.spelled(edit rng)}",
      "I|{street.spelled(edit rng)}|1|9|B|1",
    ]

    written = "R|{street.standard()}|1|9|B|1"
    unchanged =
      counted(ashby_guide(7, [written])) + "ASHBY, batch 7\n\nNo address's routing changes.\n"
    expect run(["R|{street.spelled(edit rng)}|1|9|B|1"], changes) == unchanged
    expect run([written], []) == unchanged
  }
}

// As in MAIN ST EXT, but the name may also look like a direction, a title or a type.
test "a street that ends in two types is one street, however they're spelled" {
  name = each("Main", "West", "E", "North West", "North Main", "First", "Fort", "Court", "St John")
  ending = each("", "North")
  for first in types.split_text(", ") {
    for second in types.split_text(", ") {
      var streets = Set<Text>()
      for a in first.split('|') {
        for b in second.split('|') { streets.add(standard_street("{name} {a} {b} {ending}")) }
      }

      expect streets.keys() is [_]
    }
  }
}
