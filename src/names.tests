expect tidy("  St. Mary's,  Upper ") == "ST MARY'S UPPER"

test "each spelling of a street has the same standard form" {
  (given, standard) = each(
    ("North Main Street", "N MAIN ST"),
    (" n.  main str. ", "N MAIN ST"),
    ("Park Av, Northwest", "PARK AVE NW"),
    ("Park Ave. N.W.", "PARK AVE NW"),
    ("Park Ave.,N.W.", "PARK AVE NW"),
    ("North Broadway", "N BROADWAY"),
    ("Saint James Place", "ST JAMES PL"),
    ("St.James Pl", "ST JAMES PL"),
    ("Doctor King Drive", "DR KING DR"),
    ("County Rd 5", "COUNTY ROAD 5"),
    ("Hwy 12 West", "HIGHWAY 12 W"),
    ("Main St Extension", "MAIN STREET EXT"),
    ("Ave N", "AVENUE N"),
    ("U.S.Hwy 1", "US HIGHWAY 1"),
    ("Old U. S. Rte 20", "OLD US ROUTE 20"),
    ("U S 1 U S 9", "US 1 US 9"),
    ("U.S. Grant Rd", "U S GRANT RD"),
    ("North Second Avenue", "N 2ND AVE"),
    ("Mtn Vw Wy", "MOUNTAIN VIEW WAY"),
    (". ,", ""),
  )
  expect standard_street(given) == standard
}

test "a name that looks like a direction or a type is kept" {
  street = each(
    "EAST ST",
    "E ST",
    "W NORTH AVE",
    "NORTH ST W",
    "COURT ST",
    "OLD COURT RD",
    "AVENUE NORTH",
    "NORTH",
    "CIRCLE",
  )
  expect standard_street(street) == street
}

test "U S, an ordinal or part of a word is kept where no rule applies" {
  street = each(
    "AVENUE U S",
    "U S",
    "U S RD",
    "U SOUTH HWY",
    "TWENTY FIRST ST",
    "TWENTY-FIRST ST",
    "OLD FIRST ST",
    "FIRSTBORN ST",
    "STATE ST",
  )
  expect standard_street(street) == street
}

// Otherwise a street would change its name each time that the guide is read.
test "a standard name is its own standard form" {
  words = ["", "n", "North", "s.e.", "st", "Street", "Saint", "av", "Mount", "Elm"]
  for a in words {
    for b in words {
      for c in words {
        for d in words {
          standard = standard_street("{a} {b} {c} {d}")
          expect standard_street(standard) == standard
        }
      }
    }
  }
}
