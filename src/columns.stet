// Fixed-width records. Each is a letter, and then fields that have one blank before each.
import ./addresses { Block, Range, Sides, side_of }
import ./faults { Fault }
import ./layout
import ./names

pub table Field | width: Size | label: Str {
  town          | 28          | "town"
  street        | 48          | "street"
  center        | 40          | "answering center"
  low           | 6           | "low number"
  high          | 6           | "high number"
  sides         | 1           | "side"
  zone          | 5           | "zone"
  batch         | 6           | "batch number"
  count         | 6           | "count"
}

// The field's columns, with the blank before them.
pub fn Field.with_text(self, text: Str) -> Text {
  require text.size <= @width

  " " + text.pad_end(@width)
}

pub fn Field.with_number(self, number: Size) -> Text { @with_text(number.zero_pad(@width)) }

pub fn range_fields(range: Range) -> Text {
  Field.street.with_text(range.block.street)
    + Field.low.with_number(range.block.low)
    + Field.high.with_number(range.block.high)
    + Field.sides.with_text(range.block.sides.letter)
    + Field.zone.with_number(range.zone)
}

pub type Line { pub readonly number: Size, pub readonly bytes: [u8] } where not bytes.is_empty()

// A file's lines, without the blank ones.
pub fn lines_of(file: [u8]) -> List<Line> {
  claim result.map(line => line.bytes) == layout.lines_in(file)

  var lines = List<Line>(), number = 0
  for raw in (file.strip_prefix("\u{feff}") else file).split('\n') {
    invariant lines.map(line => line.bytes) + layout.written_lines(_rest.remaining())
      == layout.lines_in(file)

    number += 1
    bytes = raw.trim_end()
    if not bytes.is_empty() { lines.push(Line { number, bytes }) }
  }

  lines
}

pub fn Line.letter(self) -> u8 { @bytes[0] }

// Passes the line's fields to `parse`, which has to use up the line.
pub fn Line.parse<T: Owned>(self, parse: fn(edit Fields) -> T fails Fault) -> T {
  if @bytes.find_where(byte => byte is not ' '..='~') is some(at) {
    fail Fault(:bad_character, "column {at + 1} isn't printable ASCII")
  }

  var fields = Fields { line: @bytes.utf8() else panic("ASCII is valid UTF-8"), used: 1 }
  record = parse(edit fields)
  if @bytes.size > fields.used {
    fail Fault(:misaligned, "the record should end at column {fields.used}")
  }

  record
}

pub type Fields { line: Str, used: Size }
  claim layout.is_printable(@line)

// A line's trailing blanks are optional, so this may be shorter than the field.
fn Fields.next(edit self, field: Field) -> Text {
  spec found = layout.field_at(old @line, old @used + 2, old @used + 1 + field.width)
  claim if succeeds {
    found == result.bytes and @used == old @used + 1 + field.width
  } else {
    found is none
  }

  if @line.get(@used) is some(byte) and byte != ' ' {
    fail Fault(:misaligned, "column {@used + 1}, before the {field.label}, should be blank")
  }

  start = @used + 1
  @used = start + field.width
  if start < @line.size { @line[start..].first_bytes(field.width) } else { "" }
}

// The digits have to reach the field's last column, so a line that's cut short can't be misread.
pub fn Fields.number(edit self, field: Field) -> Size {
  spec found = layout.number_at(old @line, old @used + 2, old @used + 1 + field.width)
  claim if succeeds {
    found == result and @used == old @used + 1 + field.width
  } else {
    found is none
  }

  text = @next(field)
  if text.size == field.width and text.trim_start().parse_digits(10) is some(number) {
    return Int(number)
  }

  fail Fault(:bad_number, "the {field.label} should be digits that end at column {@used}")
}

pub fn Fields.name(edit self, field: Field) -> Text {
  spec found = layout.name_at(old @line, old @used + 2, old @used + 1 + field.width)
  claim if succeeds {
    found == result and @used == old @used + 1 + field.width
  } else {
    found is none
  }

  name = names.tidy(@next(field))
  if name.is_empty() { fail Fault(:bad_name, "the {field.label} is blank") }
  name
}

pub fn Fields.street(edit self) -> Text {
  spec found = layout.street_at(old @line, old @used + 2)
  claim if succeeds { found == result and @used == old @used + 49 } else { found is none }

  street = names.standard_street(@next(:street))
  if street.is_empty() { fail Fault(:bad_name, "the street is blank") }
  if street.size > Field.street.width {
    fail Fault(:bad_name, "the standard name {street} is over {Field.street.width} characters")
  }

  street
}

pub fn Fields.range(edit self) -> Range {
  spec found = layout.range_in(old @line)
  claim if old @used == 1 {
    if succeeds { found == result and @used == 72 } else { found is none }
  }

  street = @street()
  low = @number(:low)
  high = @number(:high)
  letter = @next(:sides)
  sides = Sides.all.first_where(each => each.letter == letter)
    else fail Fault(:bad_sides, "the side in column {@used} should be O, E or B")
  zone = @number(:zone)
  if low > high or (low == high and not sides.has(side_of(low))) {
    fail Fault(:empty_range, "{low}-{high} {sides.name} holds no house number")
  }

  Range { block: Block { street, low, high, sides }, zone }
}
