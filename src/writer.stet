// A guide's file, as it's being written. This panics rather than write a name that would read back
// as another, since only tests show that standardizing a name twice changes nothing.
part proofs/writer

import ./addresses { Range, Zone }
import ./columns { Field }
import ./layout { Entry }
import ./names

pub type Writer { pub readonly text: Text = "", checked_street: Text? = none }
  claim ends_its_lines(@text)
  claim if @checked_street is some(street) { layout.is_stable_street(street) }

pub fn Writer.new() -> Writer {
  claim result.entries().size == 0

  Writer {}
}

pub spec fn Writer.entries(self) -> List<Entry> { layout.entries_in(@text) }

pub fn Writer.add_count(edit self, ranges: Size, towns: Size) {
  claim @entries() == (old self).entries() + [Entry.count(ranges, towns)]

  @add_line(columns.count_line(ranges, towns))
}

pub fn Writer.add_zone(edit self, zone: Zone, center: Text) {
  claim @entries() == (old self).entries() + [Entry.zone(zone, center)]

  check_name(:center, center)
  @add_line(columns.zone_line(zone, center))
}

pub fn Writer.add_town(edit self, name: Text, last_batch: Size) {
  claim @entries() == (old self).entries() + [Entry.town(name, last_batch)]

  check_name(:town, name)
  @add_line(columns.town_line(name, last_batch))
}

pub fn Writer.add_range(edit self, range: Range) {
  proved require layout.has_a_house(range.block)
  claim @entries() == (old self).entries() + [Entry.range(range)]

  if not (@checked_street is some(street) and street == range.block.street) {
    check_street(range.block.street)
    @checked_street = range.block.street
  }

  @add_line(columns.range_line(range))
}

pub fn Writer.into_text(take self) -> Text { @text }

fn Writer.add_line(edit self, line: Str) {
  proved require layout.is_trim(line)
  claim @entries() == (old self).entries() + [layout.entry_in(line)]

  proof line_is_added(@text, line)
  @text.add(line)
  @text.push('\n')
}

fn check_name(field: Field, name: Str) {
  claim layout.is_stable_name(name, field.width)

  if not (fits(name, field) and names.tidy(name) == name) {
    panic("a tidy name reads back unchanged")
  }
}

fn check_street(street: Str) {
  claim layout.is_stable_street(street)

  if not fits(street, :street)
      or names.has_touching_direction(street)
      or names.standard_street(street) != street {
    panic("a standard street name reads back unchanged")
  }
}

fn fits(name: Str, field: Field) -> Bool {
  1 <= name.size <= field.width
    and name[name.size - 1] != ' '
    and name.bytes.all(byte => byte is ' '..='~')
}
