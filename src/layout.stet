// What a file's bytes say, by the columns that README.md gives. The claims about reading and
// writing are stated through this, so it shares no code with them but the spelling of names.
import ./addresses { Block, Range, Sides, Zone }
import ./moving { Destination }
import ./names

const blanks = ascii_set(" \t\n\r\u{c}")

// A file's lines, without their trailing blanks, and without the blank ones.
pub spec fn lines_in(file: [u8]) -> List<List<u8>> {
  written_lines((file.strip_prefix("\u{feff}") else file).parts('\n'))
}

pub spec fn written_lines(parts: [List<u8>]) -> List<List<u8>> {
  parts.map(part => part.trim_end_chars(blanks)).filter(line => line.size > 0)
}

pub spec fn is_printable(bytes: [u8]) -> Bool {
  every byte in bytes { ' ' <= byte <= '~' }
}

pub spec fn is_trim(bytes: [u8]) -> Bool {
  is_printable(bytes) and bytes.last() is some(byte) and byte != ' '
}

// The columns from `first` to `last`, or as many as the line has. The one before has to be blank.
pub spec fn field_at(line: [u8], first: Int, last: Int) -> [u8]? {
  if not (2 <= first <= last + 1) { return none }
  if first - 1 <= line.size and line[first - 2] != ' ' { return none }
  line[min(first - 1, line.size)..min(last, line.size)]
}

pub spec fn number_at(line: [u8], first: Int, last: Int) -> Int? {
  digits = try field_at(line, first, last)
  if line.size < last { return none }
  digits.trim_start_chars(blanks).parse_digits(10)
}

pub spec fn name_or_blank_at(line: [u8], first: Int, last: Int) -> Text? {
  written = try field_at(line, first, last)
  if written.size > 48 { return none }
  tidied(written.trim_end_chars(blanks))
}

pub spec fn name_at(line: [u8], first: Int, last: Int) -> Text? {
  unless_blank(try name_or_blank_at(line, first, last))
}

pub spec fn unless_blank(name: Text) -> Text? {
  if name.size > 0 { name } else { none }
}

pub spec fn street_at(line: [u8], first: Int) -> Text? {
  written = try field_at(line, first, first + 47)
  street = try standardized(written.trim_end_chars(blanks))
  if 1 <= street.size <= 48 { street } else { none }
}

spec fn new_street_in(line: [u8]) -> Text? {
  if number_at(line, 52, 57) is not none and number_at(line, 59, 64) is not none { return none }
  unless_a_range(try street_at(line, 52))
}

// A proof can't tell that `names` always returns, so to it these are none if it doesn't.
fn tidied(written: [u8]) -> Text? { names.tidy(try written.utf8()) }

fn standardized(written: [u8]) -> Text? {
  street = try written.utf8()
  if names.has_touching_direction(street) { none } else { names.standard_street(street) }
}

fn unless_a_range(street: Text) -> Text? {
  if names.looks_like_range(street) { none } else { street }
}

// Whether a name would read back unchanged from a field of this width.
pub spec fn is_stable_name(name: Str, width: Int) -> Bool {
  is_trim(name) and name.size <= width and tidied(name) == name
}

pub spec fn is_stable_street(street: Str) -> Bool {
  is_trim(street) and street.size <= 48 and standardized(street) == street
}

pub spec fn sides_in(line: [u8]) -> Sides? {
  letter = try field_at(line, 66, 66)
  if letter == "O" {
    :odd
  } else if letter == "E" {
    :even
  } else if letter == "B" {
    :both
  } else {
    none
  }
}

pub spec fn range_in(line: [u8]) -> Range? {
  street = try street_at(line, 3)
  low = try number_at(line, 52, 57)
  high = try number_at(line, 59, 64)
  sides = try sides_in(line)
  zone = try number_at(line, 68, 72)
  if not (0 <= low <= high <= 999_999 and 0 <= zone <= 99_999) { return none }
  block = Block { street, low, high, sides }
  if has_a_house(block) { Range { block, zone } } else { none }
}

pub spec fn has_a_house(block: Block) -> Bool { block.low < block.high or block.has(block.first()) }

spec fn move_in(line: [u8]) -> Entry? {
  street = try street_at(line, 74)
  first = try number_at(line, 123, 128)
  zone = try number_at(line, 130, 134)
  town = try name_or_blank_at(line, 136, 163)
  if not (0 <= first <= 999_999 and 0 <= zone <= 99_999) { return none }
  Entry.move(try range_in(line), Destination { street, first, zone }, unless_blank(town))
}

// What one line of either file says.
pub type Entry =
  | count(ranges: Int, towns: Int?)
  | zone(Zone, center: Text)
  | town(Text, last_batch: Int)
  | range(Range)
  | header(town: Text, number: Int)
  | insertion(Range)
  | deletion(Range)
  | retirement(Range)
  | move(Range, Destination, town: Text?)
  | renaming(from: Text, to: Text)
  | trailer(number: Int, count: Int)
  | damaged

pub spec fn entries_in(file: [u8]) -> List<Entry> { lines_in(file).map(line => entry_in(line)) }

pub spec fn entry_in(line: [u8]) -> Entry {
  opaque

  claim if result is :range(range) { has_a_house(range.block) }

  intact_entry_in(line) else :damaged
}

// Whether a file that has this line has this entry in its place.
pub spec fn spells(line: [u8], entry: Entry) -> Bool { is_trim(line) and entry_in(line) == entry }

spec fn intact_entry_in(line: [u8]) -> Entry? {
  if not is_printable(line) { return none }
  match try line.first() {
    'G' if line.size <= 11 => Entry.count(try number_at(line, 3, 11), none)
    'G' if line.size <= 21 => Entry.count(try number_at(line, 3, 11), try number_at(line, 13, 21))
    'Z' if line.size <= 48 => Entry.zone(try number_at(line, 3, 7), try name_at(line, 9, 48))
    'C' if line.size <= 37 => Entry.town(try name_at(line, 3, 30), try number_at(line, 32, 37))
    'R' if line.size <= 72 => Entry.range(try range_in(line))
    'H' if line.size <= 37 => Entry.header(try name_at(line, 3, 30), try number_at(line, 32, 37))
    'I' if line.size <= 72 => Entry.insertion(try range_in(line))
    'D' if line.size <= 72 => Entry.deletion(try range_in(line))
    'X' if line.size <= 72 => Entry.retirement(try range_in(line))
    'M' if line.size <= 163 => move_in(line)
    'N' if line.size <= 99 => Entry.renaming(try street_at(line, 3), try new_street_in(line))
    'T' if line.size <= 15 => Entry.trailer(try number_at(line, 3, 8), try number_at(line, 10, 15))
    else => none
  }
}

pub spec fn range_count(entries: [Entry]) -> Int { entries.count(entry => entry is :range(_)) }

pub spec fn town_count(entries: [Entry]) -> Int { entries.count(entry => entry is :town(_, _)) }

// The town that a range would belong to, if it came after these lines.
pub spec fn town_after(entries: [Entry]) -> Text? {
  last = try entries.last()
  if last is :town(name, _) { name } else { town_after(entries[..entries.size - 1]) }
}

pub spec fn ranges_of(entries: [Entry], town: Text) -> List<Range> {
  claim every range in result { entries.has(:range(range)) }

  last = entries.last() else return []
  earlier = entries[..entries.size - 1]
  if last is :range(range) and town_after(earlier) == town {
    ranges_of(earlier, town) + [range]
  } else {
    ranges_of(earlier, town)
  }
}
