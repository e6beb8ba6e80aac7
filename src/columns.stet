// Fixed-width records. Each is a letter, and then fields that have one blank before each.
part proofs/columns

import ./addresses { Block, Range, Sides, Zone, side_of }
import ./faults { Fault }
import ./layout
import ./names

pub table Field | width: Size | label: Str {
  town          | 28          | "town"
  street        | 48          | "street"
  center        | 40          | "answering center"
  low           | 6           | "low number"
  high          | 6           | "high number"
  first         | 6           | "new number"
  sides         | 1           | "side"
  zone          | 5           | "zone"
  batch         | 6           | "batch number"
  count         | 6           | "count"
  range_count   | 9           | "number of ranges"
  town_count    | 9           | "number of towns"
}

// The field's columns, with the blank before them.
pub fn Field.with_text(self, text: Str) -> Text {
  require text.size <= @width
  claim if layout.is_trim(text) {
    @is_filled_by(result) and result.bytes[1..].trim_end() == text.bytes
  }

  proof if layout.is_trim(text) { padding_is_trimmed(text, @width) }
  " " + text.pad_end(@width)
}

pub fn Field.with_number(self, number: Size) -> Text {
  claim @is_filled_by(result) and layout.is_trim(result)
  claim result.bytes[1..].trim_start().parse_digits(10) == number

  proof number_reads_back(number, @width)
  @with_text(number.zero_pad(@width))
}

pub spec fn Field.is_filled_by(self, bytes: [u8]) -> Bool {
  bytes.size == 1 + @width and bytes[0] == ' ' and layout.is_printable(bytes)
}

pub fn count_line(ranges: Size, towns: Size) -> Text {
  claim layout.spells(result, :count(ranges, towns))

  "G{Field.range_count.with_number(ranges)}{Field.town_count.with_number(towns)}"
}

pub fn zone_line(zone: Zone, center: Text) -> Text {
  claim if layout.is_stable_name(center, 40) { layout.spells(result, :zone(zone, center)) }

  "Z{Field.zone.with_number(zone)} {center}"
}

pub fn town_line(name: Text, last_batch: Size) -> Text {
  claim if layout.is_stable_name(name, 28) { layout.spells(result, :town(name, last_batch)) }

  "C{Field.town.with_text(name)}{Field.batch.with_number(last_batch)}"
}

pub fn range_line(range: Range) -> Text {
  claim if layout.is_stable_street(range.block.street) and layout.has_a_house(range.block) {
    layout.spells(result, :range(range))
  }

  street = Field.street.with_text(range.block.street)
  low = Field.low.with_number(range.block.low)
  high = Field.high.with_number(range.block.high)
  sides = Field.sides.with_text(range.block.sides.letter)
  zone = Field.zone.with_number(range.zone)
  line = "R{street}{low}{high}{sides}{zone}"
  prove if layout.is_trim(range.block.street) {
    layout.field_at(line, 3, 50) == street.bytes[1..]
      and layout.field_at(line, 52, 57) == low.bytes[1..]
      and layout.field_at(line, 59, 64) == high.bytes[1..]
      and layout.field_at(line, 66, 66) == sides.bytes[1..]
      and layout.field_at(line, 68, 72) == zone.bytes[1..]
  }

  line
}

pub type Line { pub readonly number: Size, pub readonly bytes: [u8] } where not bytes.is_empty()

// A file's lines, without the blank ones.
pub fn lines_of(file: [u8]) -> List<Line> {
  claim result.map(line => line.bytes) == layout.lines_in(file)

  var lines = List<Line>(), number = 0
  for raw in (file.strip_prefix("\u{feff}") else file).split('\n') {
    invariant lines.map(line => line.bytes) + layout.written_lines(_rest.remaining())
      == layout.lines_in(file)

    number += 1
    bytes = raw.trim_end()
    if not bytes.is_empty() { lines.push(Line { number, bytes }) }
  }

  lines
}

pub fn Line.letter(self) -> u8 { @bytes[0] }

// Passes the line's fields to `parse`, which has to use up the line.
pub fn Line.parse<T: Owned>(self, parse: fn(edit Fields) -> T fails Fault) -> T {
  if @bytes.find_where(byte => byte is not ' '..='~') is some(at) {
    fail Fault(:bad_character, "column {at + 1} isn't printable ASCII")
  }

  var fields = Fields { line: @bytes.utf8() else panic("ASCII is valid UTF-8"), used: 1 }
  record = parse(edit fields)
  fields.check_end()
  record
}

pub type Fields { line: Str, used: Size }
  claim layout.is_printable(@line)

pub fn Fields.check_end(self) {
  if @line.size > @used {
    fail Fault(:misaligned, "the record should end at column {@used}")
  }
}

// A line's trailing blanks are optional, so this may be shorter than the field.
fn Fields.next(edit self, field: Field) -> Str {
  spec found = layout.field_at(old @line, old @used + 2, old @used + 1 + field.width)
  claim if succeeds {
    found == result.bytes and @used == old @used + 1 + field.width
  } else {
    found is none
  }

  if @line.get(@used) is some(byte) and byte != ' ' {
    fail Fault(:misaligned, "column {@used + 1}, before the {field.label}, should be blank")
  }

  start = @used + 1
  @used = start + field.width
  if start < @line.size { @line[start..].first_bytes(field.width) } else { "" }
}

// The digits have to reach the field's last column, so a line that's cut short can't be misread.
pub fn Fields.number(edit self, field: Field) -> Size {
  spec found = layout.number_at(old @line, old @used + 2, old @used + 1 + field.width)
  claim if succeeds {
    found == result and @used == old @used + 1 + field.width
  } else {
    found is none
  }

  text = @next(field)
  if text.size == field.width and text.trim_start().parse_digits(10) is some(number) {
    return Int(number)
  }

  fail Fault(:bad_number, "the {field.label} should be digits that end at column {@used}")
}

// For a record's last field, which is none if the line ends before its first column.
pub fn Fields.optional_number(edit self, field: Field) -> Size? {
  if @line.size < @used + 2 { none } else { @number(field) }
}

// Whether a range's low and high numbers come next.
pub fn Fields.has_numbers_next(self) -> Bool {
  var ahead = copy self
  _ = (ahead.number(:low), ahead.number(:high)) catch _ { return false }
  true
}

pub fn Fields.name(edit self, field: Field) -> Text {
  spec found = layout.name_at(old @line, old @used + 2, old @used + 1 + field.width)
  claim if succeeds {
    found == result and @used == old @used + 1 + field.width
  } else {
    found is none
  }

  @optional_name(field) else fail Fault(:bad_name, "the {field.label} is blank")
}

pub fn Fields.optional_name(edit self, field: Field) -> Text? {
  spec found = layout.name_or_blank_at(old @line, old @used + 2, old @used + 1 + field.width)
  claim if succeeds {
    found is some(written)
      and result == layout.unless_blank(written)
      and @used == old @used + 1 + field.width
  } else {
    found is none
  }

  name = names.tidy(@next(field).trim_end())
  if name.is_empty() { none } else { name }
}

pub fn Fields.street(edit self) -> Text {
  spec found = layout.street_at(old @line, old @used + 2)
  claim if succeeds { found == result and @used == old @used + 49 } else { found is none }

  written = @next(:street).trim_end()
  if names.has_touching_direction(written) {
    fail Fault(:bad_name, "set the direction in {written.trim_start()} apart with a blank")
  }

  street = names.standard_street(written)
  if street.is_empty() { fail Fault(:bad_name, "the street is blank") }
  if street.size > Field.street.width {
    fail Fault(:bad_name, "the standard name {street} is over {Field.street.width} characters")
  }

  street
}

pub fn Fields.range(edit self) -> Range {
  spec found = layout.range_in(old @line)
  claim if old @used == 1 {
    if succeeds { found == result and @used == 72 } else { found is none }
  }

  street = @street()
  low = @number(:low)
  high = @number(:high)
  letter = @next(:sides)
  sides = Sides.all.first_where(each => each.letter == letter)
    else fail Fault(:bad_sides, "the side in column {@used} should be O, E or B")
  zone = @number(:zone)
  if low > high or (low == high and not sides.has(side_of(low))) {
    fail Fault(:empty_range, "{low}-{high} {sides.name} holds no house number")
  }

  Range { block: Block { street, low, high, sides }, zone }
}
