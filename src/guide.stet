// The street guide, and the file that holds it.
import ./addresses { Range, Zone }
import ./columns { Field }
import ./faults { Fault }
import ./routing { Routing }

pub type BatchNumber = Int where 0 <= it <= 999_999

pub data Town { last_batch: BatchNumber, routing: Routing }

// `centers` names the answering center of each zone. Several zones may share one.
pub data Guide { centers: Map<Zone, Text>, towns: Map<Text, Town> }

pub data Flaw { line: Size, message: Text }
pub data BadGuide { flaws: List<Flaw> }

pub fn parse(file: [u8]) -> Guide {
  var draft = Draft {}, flaws = List<Flaw>()
  for line in columns.lines_of(file) {
    draft.add(line) catch fault {
      flaws.push(Flaw { line: line.number, message: fault.message })
    }
  }

  // After a damaged line, ranges may be under the wrong town, so any clashes would mislead.
  if not flaws.is_empty() { fail BadGuide { flaws } }
  draft.into_guide()
}

type DraftTown { last_batch: BatchNumber, ranges: List<Range> = [], lines: List<Size> = [] }
type Draft { centers: Map<Zone, Text> = Map(), towns: Map<Text, DraftTown> = Map() }

fn Draft.add(edit self, line: columns.Line) {
  match line.letter() {
    'Z' => {
      (zone, center) = line.parse((edit fields) => (fields.number(:zone), fields.name(:center)))
      if @centers.has(zone) { fail Fault(:misplaced, "zone {zone} is listed twice") }
      @centers[zone] = center
    }
    'C' => {
      (name, last_batch) = line.parse((edit fields) => (fields.name(:town), fields.number(:batch)))
      if @towns.has(name) { fail Fault(:misplaced, "{name} is listed twice") }
      @towns[name] = DraftTown { last_batch }
    }
    'R' => {
      range = line.parse((edit fields) => fields.range())
      if @towns.is_empty() {
        fail Fault(:misplaced, "a range has to follow its town's C record")
      }

      edit town = @towns.value_at(@towns.size - 1)
      town.ranges.push(range)
      town.lines.push(line.number)
    }
    else => fail Fault(:unknown_record, "a guide's records begin with Z, C or R")
  }
}

fn Draft.into_guide(take self) -> Guide {
  var towns = Map<Text, Town>(), flaws = List<Flaw>()
  for name, town in @towns {
    for at, range in town.ranges {
      if not @centers.has(range.zone) {
        flaws.push(Flaw { line: town.lines[at], message: "zone {range.zone} has no Z record" })
      }
    }

    checked = Routing.of(town.ranges) catch clashes {
      for clash in clashes.list {
        message = "line {town.lines[clash.earlier]} puts {clash.block} in another zone"
        flaws.push(Flaw { line: town.lines[clash.later], message })
      }

      continue
    }

    towns[name] = Town { last_batch: town.last_batch, routing: checked }
  }

  if not flaws.is_empty() { fail BadGuide { flaws: flaws.sorted_by(flaw => flaw.line) } }
  Guide { centers: @centers, towns }
}

// Zones and towns keep their order, and each town's ranges are sorted.
pub fn Guide.file(self) -> Text {
  var file = ""
  for zone, center in @centers {
    file.add("Z{Field.zone.with_number(zone)}{Field.center.with_text(center).trim_end()}\n")
  }

  for name, town in @towns {
    file.add("C{Field.town.with_text(name)}{Field.batch.with_number(town.last_batch)}\n")
    for range in town.routing.ranges.sorted_by(each => (each.block.street[..], each.block.low)) {
      file.add("R{columns.range_fields(range)}\n")
    }
  }

  file
}
