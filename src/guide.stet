// The street guide, and the file that holds it.
part proofs/guide_reading, proofs/guide_writing

import ./addresses { Address, Range, Zone, routes }
import ./columns
import ./faults { Fault }
import ./layout { Entry, range_count, ranges_of, town_after, town_count }
import ./routing { Routing, gives_one_zone_each }
import ./writer { Writer }

pub type BatchNumber = Int where 0 <= it <= 999_999

pub data Town { last_batch: BatchNumber, routing: Routing }

// `centers` names the answering center of each zone. Several zones may share one.
pub data Guide { centers: Map<Zone, Text>, towns: Map<Text, Town> }

// Whether these lines have just the guide's zones and towns, and route each address as it does.
pub spec fn Guide.is_stated_by(self, entries: [Entry]) -> Bool {
  has_just_centers(entries, @centers)
    and (every name, town in @towns {
      entries.has(:town(name, town.last_batch))
        and route_alike(town.routing.ranges, ranges_of(entries, name))
    })
    and (every entry in entries {
      if entry is :town(name, number) { @towns.get(name)?.last_batch == number }
    })
    and every name: Text { @towns.has(name) or ranges_of(entries, name).size == 0 }
}

pub spec fn has_just_centers(entries: [Entry], centers: Map<Zone, Text>) -> Bool {
  (every zone, center in centers { entries.has(:zone(zone, center)) }) and every entry in entries {
    if entry is :zone(zone, center) { centers.get(zone) == center }
  }
}

pub spec fn route_alike(these: [Range], those: [Range]) -> Bool {
  every address: Address {
    every zone: Zone { routes(these, address, zone) == routes(those, address, zone) }
  }
}

// Any count is true, and in no town does an address have two zones, or a zone that isn't listed.
pub spec fn is_flawless(entries: [Entry]) -> Bool {
  is_in_order(entries) and not is_miscounted(entries) and every name: Text {
    gives_one_zone_each(ranges_of(entries, name)) and every range in ranges_of(entries, name) {
      any entry in entries { entry is :zone(zone, _) and zone == range.zone }
    }
  }
}

pub spec fn is_miscounted(entries: [Entry]) -> Bool {
  entries.first() is some(:count(ranges, towns))
    and (ranges != range_count(entries)
      or (towns is some(stated) and stated != town_count(entries)))
}

pub spec fn begins_with_its_counts(entries: [Entry]) -> Bool {
  entries.first() is some(:count(ranges, some(towns)))
    and ranges == range_count(entries)
    and towns == town_count(entries)
}

pub spec fn is_in_order(entries: [Entry]) -> Bool {
  last = entries.last() else return true
  earlier = entries[..entries.size - 1]
  is_in_order(earlier) and may_follow(last, earlier)
}

// A guide may begin with a count. It lists each zone and each town once, and each range under a
// town. It has no other lines.
pub spec fn may_follow(entry: Entry, earlier: [Entry]) -> Bool {
  match entry {
    :count(_, _) => earlier.size == 0
    :zone(zone, _) => every each in earlier { not (each is :zone(other, _) and other == zone) }
    :town(name, _) => every each in earlier { not (each is :town(other, _) and other == name) }
    :range(_) => town_after(earlier) is not none
    else => false
  }
}

pub data Flaw { line: Size, message: Text }
pub data BadGuide { flaws: List<Flaw> }

pub fn parse(file: [u8]) -> Guide {
  spec entries = layout.entries_in(file)
  claim succeeds == is_flawless(entries)
  claim if succeeds { result.is_stated_by(entries) }

  var draft = Draft {}, flaws = List<Flaw>()
  for at, line in columns.lines_of(file) {
    invariant flaws.is_empty() == is_in_order(entries[..at])
    invariant if flaws.is_empty() { draft.is_stated_by(entries[..at]) }

    spec earlier = draft
    prove entries[at] == layout.entry_in(line.bytes)
    draft.add(line, is_first: at == 0) catch fault {
      flaws.push(Flaw { line: line.number, message: fault.message })
    }

    proof each_line_is_added(earlier, draft, entries, at)
  }

  // After a damaged line, ranges may be under the wrong town, so any clashes would mislead.
  if not flaws.is_empty() { fail BadGuide { flaws } }
  proof flawless_if_usable(draft, entries)
  draft.into_guide()
}

type DraftTown { last_batch: BatchNumber, ranges: List<Range> = [], lines: List<Size> = [] }

// An older guide's G record doesn't count its towns.
type StatedCount { line: Size, ranges: Size, towns: Size? }

type Draft {
  stated: StatedCount? = none,  // A guide needn't have a G record.
  range_count: Size = 0,
  centers: Map<Zone, Text> = Map(),
  towns: Map<Text, DraftTown> = Map(),
}

fn Draft.add(edit self, line: columns.Line, is_first: Bool) {
  spec entry = layout.entry_in(line.bytes)
  claim succeeds == (old self).has_room_for(entry, is_first)
  claim if succeeds { @extends(old self, entry) }

  match line.letter() {
    'G' => {
      (ranges, towns) = line.parse(
        (edit fields) => (fields.number(:range_count), fields.optional_number(:town_count))
      )
      if not is_first {
        fail Fault(:misplaced, "a G record has to be the guide's first")
      }

      @stated = StatedCount { line: line.number, ranges, towns }
    }
    'Z' => {
      (zone, center) = line.parse((edit fields) => (fields.number(:zone), fields.name(:center)))
      if @centers.has(zone) { fail Fault(:misplaced, "zone {zone} is listed twice") }
      @centers[zone] = center
    }
    'C' => {
      (name, last_batch) = line.parse((edit fields) => (fields.name(:town), fields.number(:batch)))
      if @towns.has(name) { fail Fault(:misplaced, "{name} is listed twice") }
      @towns[name] = DraftTown { last_batch }
    }
    'R' => {
      range = line.parse((edit fields) => fields.range())
      if @towns.is_empty() {
        fail Fault(:misplaced, "a range has to follow its town's C record")
      }

      edit town = @towns.value_at(@towns.size - 1)
      town.ranges.push(range)
      town.lines.push(line.number)
      @range_count += 1
    }
    else => fail Fault(:unknown_record, "a guide's records begin with G, Z, C or R")
  }
}

fn Draft.into_guide(take self) -> Guide {
  claim succeeds
    == (not @is_miscounted() and every _, town in @towns { are_usable(town.ranges, @centers) })
  claim if succeeds {
    identical(result.centers, @centers)
      and every name: Text { is_kept(@towns.get(name), result.towns.get(name)) }
  }

  var towns = Map<Text, Town>(), flaws = List<Flaw>()
  for name, town in @towns {
    invariant flaws.is_empty()
      == every each, done in @towns { _rest.has(each) or are_usable(done.ranges, @centers) }
    invariant if flaws.is_empty() {
      every each: Text {
        if _rest.has(each) {
          not towns.has(each)
        } else {
          is_kept(@towns.get(each), towns.get(each))
        }
      }
    }

    spec had_no_flaws = flaws.is_empty()
    for at, range in town.ranges {
      invariant flaws.is_empty()
        == (had_no_flaws and every done in town.ranges[..at] { @centers.has(done.zone) })

      if not @centers.has(range.zone) {
        flaws.push(Flaw { line: town.lines[at], message: "zone {range.zone} has no Z record" })
      }
    }

    checked = Routing.of(town.ranges) catch clashes {
      for clash in clashes.list {
        message = "line {town.lines[clash.earlier]} puts {clash.block} in another zone"
        flaws.push(Flaw { line: town.lines[clash.later], message })
      }

      continue
    }

    towns[name] = Town { last_batch: town.last_batch, routing: checked }
  }

  if @stated is some(stated) {
    flaws += miscount(stated.line, "range", stated.ranges, @range_count)
    flaws += miscount(stated.line, "town", stated.towns, @towns.size)
  }

  if not flaws.is_empty() { fail BadGuide { flaws: flaws.sorted_by(flaw => flaw.line) } }
  Guide { centers: @centers, towns }
}

fn miscount(line: Size, noun: Str, stated: Size?, found: Size) -> List<Flaw> {
  expected = stated else return []
  if expected == found { return [] }
  plural = if expected == 1 { "" } else { "s" }
  [Flaw { line, message: "the guide should have {expected} {noun}{plural}, but has {found}" }]
}

// Zones and towns keep their order, and each town's ranges are sorted.
pub fn Guide.file(self) -> Text {
  claim is_in_order(layout.entries_in(result)) and @is_stated_by(layout.entries_in(result))
  claim begins_with_its_counts(layout.entries_in(result))

  total = @towns.map((_, town) => town.routing.ranges.size).sum()
  var file = write_opening(total, @towns.size, @centers)
  for name, town in @towns {
    invariant @is_begun_by(file.entries(), _rest)
    invariant file.entries().first() == Entry.count(total, @towns.size)
    invariant range_count(file.entries()) + ranges_in(_rest) == total
    invariant town_count(file.entries()) + _rest.size() == @towns.size

    add_town(edit file, name, town)
  }

  file.into_text()
}

fn write_opening(ranges: Size, towns: Size, centers: Map<Zone, Text>) -> Writer {
  claim is_opening(result.entries(), ranges, towns) and has_just_centers(result.entries(), centers)

  var file = Writer()
  file.add_count(ranges, towns)
  for zone, center in centers {
    invariant every done, name in centers {
      _rest.has(done) or file.entries().has(:zone(done, name))
    }

    invariant every entry in file.entries() {
      if entry is :zone(done, name) { centers.get(done) == name and not _rest.has(done) }
    }

    file.add_zone(zone, center)
  }

  file
}

fn add_town(edit file: Writer, name: Text, town: Town) {
  claim adds_town(old file.entries(), file.entries(), name, town)

  spec earlier = file.entries()
  file.add_town(name, town.last_batch)
  sorted = town.routing.ranges.sorted_by(each => (each.block.street[..], each.block.low))
  for at, range in sorted {
    invariant file.entries()
      == earlier + [Entry.town(name, town.last_batch)] + range_entries(sorted[..at])

    file.add_range(range)
  }

  proof town_is_added(earlier, name, town, sorted)
}
