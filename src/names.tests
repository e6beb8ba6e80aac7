import random

expect tidy("  St. Mary's,  Upper ") == "ST MARY'S UPPER"

test "each spelling of a street has the same standard form" {
  (given, standard) = each(
    ("North Main Street", "N MAIN ST"),
    (" n.  main str. ", "N MAIN ST"),
    ("Park Av, Northwest", "PARK AVE NW"),
    ("Park Ave. N.W.", "PARK AVE NW"),
    ("Park Ave.,N.W.", "PARK AVE NW"),
    ("North Broadway", "N BROADWAY"),
    ("Saint James Place", "ST JAMES PL"),
    ("St.James Pl", "ST JAMES PL"),
    ("Doctor King Drive", "DR KING DR"),
    ("County Rd 5", "COUNTY ROAD 5"),
    ("Hwy 12 West", "HIGHWAY 12 W"),
    ("Main St Extension", "MAIN STREET EXT"),
    ("West Street Extension", "W ST EXT"),
    ("North Drv Circle South", "N DR CIR S"),
    ("West Ave Ext", "W AVENUE EXT"),
    ("Street Road", "STREET RD"),
    ("Ave N", "AVENUE N"),
    ("U.S.Hwy 1", "US HIGHWAY 1"),
    ("Old U. S. Rte 20", "OLD US ROUTE 20"),
    ("U S 1 U S 9", "US 1 US 9"),
    ("U.S. Grant Rd", "U S GRANT RD"),
    ("North Second Avenue", "N 2ND AVE"),
    ("Mtn Vw Wy", "MOUNTAIN VIEW WAY"),
    (". ,", ""),
  )
  expect standard_street(given) == standard
}

test "a name that looks like a direction or a type is kept" {
  street = each(
    "EAST ST",
    "E ST",
    "W NORTH AVE",
    "NORTH ST W",
    "COURT ST",
    "OLD COURT RD",
    "AVENUE NORTH",
    "NORTH",
    "CIRCLE",
  )
  expect standard_street(street) == street
}

test "U S, an ordinal or part of a word is kept where no rule applies" {
  street = each(
    "AVENUE U S",
    "U S",
    "U S RD",
    "U SOUTH HWY",
    "TWENTY FIRST ST",
    "TWENTY-FIRST ST",
    "OLD FIRST ST",
    "FIRSTBORN ST",
    "STATE ST",
  )
  expect standard_street(street) == street
}

test "the look-alikes that README.md lists are different streets" {
  (given, standard, other) = each(
    ("Old Ft Rd", "OLD FT RD", "OLD FORT RD"),
    ("Rocky Mt Rd", "ROCKY MT RD", "ROCKY MOUNT RD"),
    ("Market St Bridge", "MARKET ST BRIDGE", "MARKET STREET BRIDGE"),
    ("Hwy 12 W Byp", "HIGHWAY 12 W BYP", "HIGHWAY 12 WEST BYP"),
    ("East Avenue S", "EAST AVE S", "E AVE S"),
  )
  expect standard_street(given) == standard and standard_street(other) == other
}

test "a direction can't touch another word" {
  expect has_touching_direction(
    each(
      "N.W.5th Ave",
      "5th Ave.N.W.",
      "5th Ave.n.E",
      "s.w.Elm",
      "S..E..Elm",
      "Old Elm,Hill.S.E.Fox Rd",
      "N.W.N.W.",
      "U.S.W",
    )
  )
}

test "a direction that's set apart, or isn't two letters in one stretch, is read as it was" {
  (given, standard) = each(
    ("N.W. 5th Ave", "NW 5TH AVE"),
    (".N..W.. 5th Ave", "NW 5TH AVE"),
    ("N.W.,5th Ave", "NW 5TH AVE"),
    ("NW.5th.Ave", "NW 5TH AVE"),
    ("Park Ave.,N.W.", "PARK AVE NW"),
    ("N.West St", "N WEST ST"),
    ("N.West.St", "N WEST ST"),
    ("North.W.Elm", "N W ELM"),
    ("N. W. 5th Ave", "N W 5TH AVE"),
    ("Elm.N. W.5th", "ELM N W 5TH"),
    ("W.N.Elm", "W N ELM"),
    ("N.Elm.W", "N ELM W"),
  )
  expect not has_touching_direction(given) and standard_street(given) == standard
}

// Every name that four of these make, however odd. The rules are likeliest to collide in them.
fn odd_names() -> List<Text> {
  words = [
    "", "n", "North", "s.e.", "st", "Street", "Saint", "av", "Mount", "Elm", "U", "s", "U.S.",
    "Hwy", "Highway", "First", "1st", "Rdg", "Ridge",
  ]
  var streets: List<Text> = [""]
  for _ in 0..4 {
    streets = streets.flat_map(start => words.map(word => "{start} {word}"))
  }

  streets
}

// Otherwise a street would change its name each time that the guide is read.
test "a standard name is its own standard form" {
  for street in odd_names() {
    standard = standard_street(street)
    expect standard_street(standard) == standard
  }
}

// These make words as well as part them, as in N.E. and S.T.
const scraps = [
  "n", "E", "s", "t", "U", "Dr", "av", "Saint", "1", "'", "~", " ", " ", ".", ".", ",",
]

test "standardizing or tidying a name twice changes nothing more, whatever its punctuation" {
  var rng = random.new(1)
  for _ in 0..30_000 {
    given = List.filled_by(rng.below(12), _ => scraps[rng.below(scraps.size)]).join("")
    expect standard_street(standard_street(given)) == standard_street(given)
    expect not has_touching_direction(standard_street(given))
    expect tidy(tidy(given)) == tidy(given)
  }
}

test "a standard name is its own standard form, with any direction, title or type anywhere" {
  words = street_types.keys()
    + Direction.all.flat_map(each => ["{each.name}", "{each.short}"])
    + Title.all.flat_map(each => ["{each.name}", "{each.short}"])
  neighbors = ["", "Elm", "North", "St", "U S", "First", "5", "West Elm", "Elm West", "St West"]
  for word in words {
    for before in neighbors {
      for after in neighbors {
        standard = standard_street("{before} {word} {after}")
        expect standard_street(standard) == standard
      }
    }
  }
}

// Otherwise a town's usual spelling would stop finding its street in a guide that's already in use.
test "spellings that the first release took for one street stay one street" {
  for street in odd_names() {
    expect standard_street(first_release_name(street)) == standard_street(street)
  }
}

// The rules that the first release wrote its guides by, which stay as they are when today's change.
// The tables are today's, so it's spellings.tests that notices if a word leaves one.
fn first_release_name(street: Str) -> Text {
  tidied =
    tidy(street.upper_ascii().replace(",", " ").words().map(word => undotted(word)).join(" "))
  var words = tidied.words().map(word => "{word}"), start = 0, end = words.size
  is_lettered = end == 2 and street_type(words[0]) is not none
  if end > 1 and not is_lettered and direction(words[end - 1]) is some(found) {
    end -= 1
    words[end] = found.short
  }

  if end > 1 and street_type(words[end - 1]) is some(found) {
    end -= 1
    words[end] = found.short
  }

  if end > 1 and direction(words[0]) is some(found) {
    words[0] = found.short
    start = 1
  }

  for at in start..end {
    if (at == start or at < end - 1) and title(words[at]) is some(found) {
      words[at] = found.short
    } else if street_type(words[at]) is some(found) {
      words[at] = found.name.upper_ascii()
    }
  }

  words.join(" ")
}
