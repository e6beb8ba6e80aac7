// How the claims about reading, updating and writing add up to the ones about the files.
part of harm

import ../batch { Batch }
import ../moving { Move }
import ../routing
import ../screening
import ../sharing
import ../update
import ../verdict

pub proof fn none_is_done(
  guide_file: [u8],
  batch_file: [u8],
  current: guide.Guide,
  files: verdict.Accepted,
) {
  require guide_file.size <= Size.max_items(), batch_file.size <= Size.max_items()
  require guide.is_flawless(entries_in(guide_file)), current.is_stated_by(entries_in(guide_file))
  require batch_reader.parse(batch_file) returns changes
    and update.is_sound(current, changes)
    and files.answer(current, changes)
  claim is_avoided(entries_in(guide_file), entries_in(batch_file), entries_in(files.guide))

  (before, lines, after) = (entries_in(guide_file), entries_in(batch_file), entries_in(files.guide))
  given = batch_reader.parse(batch_file)
  prove every updated: guide.Guide {
    if update.is_applied(current, given, updated) and updated.is_stated_by(after) {
      is_avoided(before, lines, after)
    }
  } by {
    run = Run { before, lines, after, current, changes: given, updated }
    new_guide_is_flawless(run)
    every_center_is_true(run)
    every_address_is_safe(run)
    every_move_is_safe(run)
    houses_stay_apart(run)
  }
}

// The lines of an accepted run's files, and the values that the program had for them.
spec data Run {
  before: List<Entry>,
  lines: List<Entry>,
  after: List<Entry>,
  current: guide.Guide,
  changes: Batch,
  updated: guide.Guide,
}

spec fn Run.is_as_claimed(self) -> Bool {
  guide.is_flawless(@before)
    and @current.is_stated_by(@before)
    and @changes.is_stated_by(@lines)
    and update.is_sound(@current, @changes)
    and update.is_applied(@current, @changes, @updated)
    and guide.is_in_order(@after)
    and guide.begins_with_its_counts(@after)
    and @updated.is_stated_by(@after)
    and every entry in @after {
      if entry is :range(range) { layout.has_a_house(range.block) }
    }
}

proof fn every_center_is_true(run: Run) {
  require run.is_as_claimed()
  claim keeps_centers_true(run.before, run.lines, run.after)
}

proof fn every_address_is_safe(run: Run) {
  require run.is_as_claimed()
  claim keeps_addresses_safe(run.before, run.lines, run.after)

  prove every town: Text {
    every address: Address {
      every zone: Zone {
        if routes(ranges_of(run.before, town), address, zone) {
          is_safe(town, address, zone, run.lines, ranges_of(run.after, town))
        }
      }
    }
  } by {
    address_is_safe(run, town, address, zone)
  }
}

proof fn address_is_safe(run: Run, town: Text, address: Address, zone: Zone) {
  require run.is_as_claimed(), routes(ranges_of(run.before, town), address, zone)
  claim is_safe(town, address, zone, run.lines, ranges_of(run.after, town))

  lines_say_the_same(run.changes, run.lines, address)
  was = run.current.towns[town].routing.ranges
  now = run.updated.towns[town].routing.ranges
  house = run.changes.new_address(address)
  cover_alike(now, ranges_of(run.after, town), house)
  prove if town == run.changes.header.town and not run.changes.removes(address) {
    update.is_carried_over(was, run.changes, house, zone) and routes(now, house, zone)
  }
}

proof fn lines_say_the_same(changes: Batch, lines: [Entry], address: Address) {
  require changes.is_stated_by(lines)
  claim name_after(lines, address.street) == changes.new_name(address.street)
  claim changes.vacates(address) == (is_retired(lines, address) or is_moved(lines, address))
  claim if changes.removes(address) and not changes.vacates(address) {
    any line in lines { line is :deletion(range) and range.block.has(address) }
  }

  if lines.first_where(line => line is :renaming(from, _) and from == address.street)
      is some(:renaming(_, to)) {
    prove lines.has(:renaming(address.street, to))
  }

  prove if changes.renamings.get(address.street) is some(renaming) {
    lines.has(:renaming(address.street, renaming.to))
  }
}

proof fn cover_alike(these: [Range], those: [Range], address: Address) {
  require guide.route_alike(these, those)
  claim if covers(these, address) { covers(those, address) }

  if these.first_where(range => range.block.has(address)) is some(range) {
    prove routes(these, address, range.zone)
  }
}

proof fn new_guide_is_flawless(run: Run) {
  require run.is_as_claimed()
  claim guide.is_flawless(run.after)

  prove every town: Text { routing.gives_one_zone_each(ranges_of(run.after, town)) } by {
    if run.updated.towns.get(town) is some(known) {
      one_zone_alike(known.routing.ranges, ranges_of(run.after, town))
    }
  }

  prove every town: Text {
    every range in ranges_of(run.after, town) { run.updated.centers.has(range.zone) }
  } by {
    zone_has_a_center(run, town, a_house_in(range.block), range.zone)
  }
}

proof fn one_zone_alike(these: [Range], those: [Range]) {
  require guide.route_alike(these, those), routing.gives_one_zone_each(these)
  claim routing.gives_one_zone_each(those)
}

spec fn a_house_in(block: addresses.Block) -> Address {
  claim if layout.has_a_house(block) { block.has(result) }

  if block.has(block.first()) or block.low == block.high {
    block.first()
  } else {
    Address { street: block.street, number: block.low + 1 }
  }
}

proof fn zone_has_a_center(run: Run, town: Text, address: Address, zone: Zone) {
  require run.is_as_claimed(), routes(ranges_of(run.after, town), address, zone)
  claim run.updated.centers.has(zone)

  was = run.current.towns[town].routing.ranges
  prove routes(run.updated.towns[town].routing.ranges, address, zone)
  prove every former: Address {
    if routes(was, former, zone) { run.current.centers.has(zone) }
  } by {
    prove routes(ranges_of(run.before, town), former, zone)
  }

  prove screening.is_known(run.current, run.changes, zone)
}
