// What a run must never do to a caller, said only of the files' lines. It names nothing that the
// program works out, such as a Batch's new names, so a slip there can't change these too.
part proofs/harm

import ./addresses { Address, Range, Zone, covers, routes }
import ./batch { Batch }
import ./guide { Guide }
import ./layout { Entry, entries_in, ranges_of }
import ./routing
import ./update
import ./verdict

pub proof fn none_is_done(
  guide_file: [u8],
  batch_file: [u8],
  current: Guide,
  files: verdict.Accepted,
) {
  require guide_file.size <= Size.max_items(), batch_file.size <= Size.max_items()
  require guide.is_flawless(entries_in(guide_file)), current.is_stated_by(entries_in(guide_file))
  require batch.parse(batch_file) returns changes
    and update.is_sound(current, changes)
    and files.answer(current, changes)
  claim is_avoided(entries_in(guide_file), entries_in(batch_file), entries_in(files.guide))

  (before, lines, after) = (entries_in(guide_file), entries_in(batch_file), entries_in(files.guide))
  given = batch.parse(batch_file)
  prove every updated: Guide {
    if update.is_applied(current, given, updated) and updated.is_stated_by(after) {
      is_avoided(before, lines, after)
    }
  } by {
    run = Run { before, lines, after, current, changes: given, updated }
    new_guide_is_flawless(run)
    every_address_is_safe(run)
  }
}

// The batch is whole and is its town's next, the new guide gives no address two zones or a zone
// with no center, every address of the old one is safe, and the new one counts its ranges. If the
// old one did too, it had lost none.
pub spec fn is_avoided(before: [Entry], lines: [Entry], after: [Entry]) -> Bool {
  batch.is_whole(lines)
    and takes_its_turn(before, lines, after)
    and guide.is_flawless(after)
    and keeps_addresses_safe(before, lines, after)
    and not guide.is_miscounted(before)
    and guide.begins_with_its_count(after)
}

pub spec fn takes_its_turn(before: [Entry], lines: [Entry], after: [Entry]) -> Bool {
  lines.first() is some(:header(town, number))
    and number > 0
    and before.has(:town(town, number - 1))
    and after.has(:town(town, number))
}

pub spec fn keeps_addresses_safe(before: [Entry], lines: [Entry], after: [Entry]) -> Bool {
  every town: Text {
    every address: Address {
      every zone: Zone {
        if routes(ranges_of(before, town), address, zone) {
          is_safe(town, address, zone, lines, ranges_of(after, town))
        }
      }
    }
  }
}

// An address keeps its zone unless its own town deletes it, and has some zone unless it's retired.
pub spec fn is_safe(
  town: Text,
  address: Address,
  zone: Zone,
  lines: [Entry],
  now: [Range],
) -> Bool {
  if not (lines.first() is some(:header(sender, _)) and sender == town) {
    return routes(now, address, zone)
  }

  is_retired = any line in lines { line is :retirement(range) and range.block.has(address) }
  is_deleted = any line in lines { line is :deletion(range) and range.block.has(address) }
  house = Address { ..address, street: name_after(lines, address.street) }
  is_retired or if is_deleted { covers(now, house) } else { routes(now, house, zone) }
}

pub spec fn name_after(lines: [Entry], street: Text) -> Text {
  renaming = lines.first_where(line => line is :renaming(from, _) and from == street)
  if renaming is some(:renaming(_, to)) { to } else { street }
}
