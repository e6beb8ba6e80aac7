// Standard spellings, so that "North Main Street" and "N. MAIN ST" are the same street.

// In capitals, with single spaces, and without periods or commas.
pub fn tidy(name: Str) -> Text {
  name.upper_ascii().replace(".", " ").replace(",", " ").words().list().join(" ")
}

// A street is [direction] name [type] [direction]. The parts around the name are abbreviated. The
// name isn't, since a town may have both an EAST ST and an E ST.
pub fn standard_street(street: Str) -> Text {
  tidied =
    tidy(street.upper_ascii().replace(",", " ").words().map(word => undotted(word)).join(" "))
  words = with_us_joined(tidied.words().list())
  var name = words[..], before = List<Text>(), after = List<Text>()

  // In AVENUE N, the letter is the name.
  is_lettered = name.size == 2 and street_type(name[0]) is not none
  if name.size > 1 and not is_lettered and direction(name[name.size - 1]) is some(found) {
    after.push(found.short)
    name = name[..name.size - 1]
  }

  if name.size > 1 and street_type(name[name.size - 1]) is some(found) {
    after.insert(0, found.short)
    name = name[..name.size - 1]
  }

  if name.size > 1 and direction(name[0]) is some(found) {
    before.push(found.short)
    name = name[1..]

    // In W ST EXT, the ST may be a title or a type, and the short form is right for both.
    if name is [word] and street_type(word) is some(kind) and title(kind.short) is not none {
      after.insert(0, kind.short)
      name = name[1..]
    }
  }

  for at, word in name {
    before.push(name_word(word, begins_name: at == 0, ends_name: at > 0 and at == name.size - 1))
  }

  (before + after).join(" ")
}

// Whether a standard name is just a range's numbers, side and zone, as in 101 109 B 1.
pub fn looks_like_range(street: Str) -> Bool {
  street.words().list() is [low, high, "O" | "E" | "B", zone]
    and [low, high, zone].all(word => word.bytes.all(byte => byte.is_digit()))
}

// Inside a name, a street type is spelled out, as in COUNTY ROAD 5, and a title is abbreviated. ST
// and DR could be either, and are taken for titles unless they end a name of several words.
fn name_word(word: Str, begins_name: Bool, ends_name: Bool) -> Text {
  // A later ordinal may be part of a larger number, as in TWENTY FIRST ST.
  if begins_name and ordinal_in_digits(word) is some(digits) { return digits }
  if not ends_name and title(word) is some(found) { return found.short }
  if street_type(word) is some(found) { return found.name.upper_ascii() }
  spelled_out(word) else word
}

// U S is one word only before a highway, a route or a number. AVENUE U S is the south of AVENUE U.
fn with_us_joined(words: [Str]) -> List<Str> {
  var joined = List<Str>()
  for word in words {
    if joined is [.., "U", "S"]
        and (street_type(word) is some(:highway | :route) or word[0].is_digit()) {
      joined.truncate(joined.size - 2)
      joined.push("US")
    }

    joined.push(word)
  }

  joined
}

// Keeps N.W. from becoming two words.
fn undotted(word: Str) -> Text {
  joined = word.replace(".", "")
  if direction(joined) is none { word } else { joined }
}

// Whether only a period parts a direction such as N.W. from another word. N.W.5TH AVE may be meant
// as NW 5TH AVE, or as the N W 5TH AVE that an earlier release made of it.
pub fn has_touching_direction(street: Str) -> Bool {
  if not street.has('.') { return false }
  for stretch in street.upper_ascii().replace(",", " ").words() {
    words = stretch.replace(".", " ").words().list()
    if words.size < 3 { continue }
    for at in 1..words.size {
      if words[at - 1] is "N" | "S" and words[at] is "E" | "W" { return true }
    }
  }

  false
}

table Direction | short: Str {
  north         | "N"
  south         | "S"
  east          | "E"
  west          | "W"
  northeast     | "NE"
  northwest     | "NW"
  southeast     | "SE"
  southwest     | "SW"
}

fn direction(word: Str) -> Direction? {
  Direction.all.first_where(each => word == each.short or word.equals_no_case_ascii(each.name))
}

table Title | short: Str {
  doctor    | "DR"
  fort      | "FT"
  mount     | "MT"
  saint     | "ST"
}

fn title(word: Str) -> Title? {
  Title.all.first_where(each => word == each.short or word.equals_no_case_ascii(each.name))
}

// The short forms are the US Postal Service's.
table StreetType | short: Str | others: Str {
  alley          | "ALY"      | ""
  avenue         | "AVE"      | "AV AVEN AVN"
  boulevard      | "BLVD"     | "BOUL BLV"
  bypass         | "BYP"      | ""
  circle         | "CIR"      | "CIRC CRCL"
  court          | "CT"       | "CRT"
  cove           | "CV"       | ""
  crescent       | "CRES"     | ""
  crossing       | "XING"     | ""
  drive          | "DR"       | "DRV"
  expressway     | "EXPY"     | "EXPWY"
  extension      | "EXT"      | "EXTN"
  freeway        | "FWY"      | "FRWY"
  heights        | "HTS"      | ""
  highway        | "HWY"      | "HIWAY"
  lane           | "LN"       | ""
  parkway        | "PKWY"     | "PKY"
  place          | "PL"       | ""
  plaza          | "PLZ"      | ""
  point          | "PT"       | ""
  road           | "RD"       | ""
  route          | "RTE"      | "RT"
  square         | "SQ"       | "SQR"
  street         | "ST"       | "STR"
  terrace        | "TER"      | "TERR"
  trail          | "TRL"      | ""
  turnpike       | "TPKE"     | "TRNPK"
}

const street_types: Map<Text, StreetType> = street_types_by_spelling()

fn street_types_by_spelling() -> Map<Text, StreetType> {
  var types = Map<Text, StreetType>()
  for kind in StreetType.all {
    spellings = "{kind.name.upper_ascii()} {kind.short} {kind.others}"
    for spelling in spellings.words() { types[spelling] = kind }
  }

  types
}

fn street_type(word: Str) -> StreetType? { street_types.get(word) }

table ordinal_in_digits(word: Str) -> Str? {
  "FIRST"       => "1ST"
  "SECOND"      => "2ND"
  "THIRD"       => "3RD"
  "FOURTH"      => "4TH"
  "FIFTH"       => "5TH"
  "SIXTH"       => "6TH"
  "SEVENTH"     => "7TH"
  "EIGHTH"      => "8TH"
  "NINTH"       => "9TH"
  "TENTH"       => "10TH"
  "ELEVENTH"    => "11TH"
  "TWELFTH"     => "12TH"
  "THIRTEENTH"  => "13TH"
  "FOURTEENTH"  => "14TH"
  "FIFTEENTH"   => "15TH"
  "SIXTEENTH"   => "16TH"
  "SEVENTEENTH" => "17TH"
  "EIGHTEENTH"  => "18TH"
  "NINETEENTH"  => "19TH"
  "TWENTIETH"   => "20TH"
  else          => none
}

// These aren't street types, so they stay part of the name even at its end: North Rdg is N RIDGE.
table spelled_out(word: Str) -> Str? {
  "BND"  => "BEND"
  "BRG"  => "BRIDGE"
  "BRK"  => "BROOK"
  "CMNS" => "COMMONS"
  "CRK"  => "CREEK"
  "CSWY" => "CAUSEWAY"
  "CTR"  => "CENTER"
  "ESTS" => "ESTATES"
  "GDNS" => "GARDENS"
  "GLN"  => "GLEN"
  "GRV"  => "GROVE"
  "HBR"  => "HARBOR"
  "HL"   => "HILL"
  "HLS"  => "HILLS"
  "HOLW" => "HOLLOW"
  "JCT"  => "JUNCTION"
  "LK"   => "LAKE"
  "LNDG" => "LANDING"
  "MDW"  => "MEADOW"
  "MDWS" => "MEADOWS"
  "MNR"  => "MANOR"
  "MTN"  => "MOUNTAIN"
  "RDG"  => "RIDGE"
  "SPG"  => "SPRING"
  "SPGS" => "SPRINGS"
  "STA"  => "STATION"
  "TRCE" => "TRACE"
  "VLG"  => "VILLAGE"
  "VLY"  => "VALLEY"
  "VW"   => "VIEW"
  "WY"   => "WAY"
  else   => none
}
