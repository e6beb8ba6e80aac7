// Why a guide that's read a line at a time ends up with just what its file says.
part of guide

spec fn Draft.is_stated_by(self, entries: [Entry]) -> Bool {
  (if entries.first() is some(:count(ranges, towns)) {
    @states(ranges, towns)
  } else {
    @stated is none
  })
    and @range_count == range_count(entries)
    and @towns.size == town_count(entries)
    and has_just_centers(entries, @centers)
    and town_after(entries) == @last_town()
    and (every name, town in @towns {
      entries.has(:town(name, town.last_batch)) and town.ranges == ranges_of(entries, name)
    })
    and (every entry in entries {
      if entry is :town(name, number) { @towns.get(name)?.last_batch == number }
    })
    and every name: Text { @towns.has(name) or ranges_of(entries, name).size == 0 }
}

spec fn Draft.last_town(self) -> Text? { @towns.entry_list().last()?.key }

spec fn Draft.states(self, ranges: Int, towns: Int?) -> Bool {
  @stated is some(stated) and stated.ranges == ranges and stated.towns == towns
}

spec fn Draft.is_miscounted(self) -> Bool {
  @stated is some(stated)
    and (stated.ranges != @range_count or (stated.towns is some(towns) and towns != @towns.size))
}

spec fn Draft.has_room_for(self, entry: Entry, is_first: Bool) -> Bool {
  match entry {
    :count(_, _) => is_first
    :zone(zone, _) => not @centers.has(zone)
    :town(name, _) => not @towns.has(name)
    :range(_) => @last_town() is not none
    else => false
  }
}

// Whether this is the earlier draft with one more line in it.
spec fn Draft.extends(self, earlier: Draft, entry: Entry) -> Bool {
  if entry is not :count(_, _) and @stated != earlier.stated { return false }
  if @range_count != earlier.range_count + range_count([entry]) { return false }
  if @towns.size != earlier.towns.size + town_count([entry]) { return false }
  match entry {
    :count(ranges, towns) => @states(ranges, towns)
      and identical(@centers, earlier.centers)
      and identical(@towns, earlier.towns)
    :zone(zone, center) => identical(@towns, earlier.towns)
      and @centers.get(zone) == center
      and every other: Zone {
        other == zone or @centers.get(other) == earlier.centers.get(other)
      }
    :town(name, number) => @changes_only(earlier, name)
      and @towns.get(name) is some(town)
      and town.last_batch == number
      and town.ranges.is_empty()
    :range(range) => earlier.last_town() is some(name)
      and @changes_only(earlier, name)
      and earlier.towns.get(name) is some(was)
      and @towns.get(name) is some(town)
      and town.last_batch == was.last_batch
      and town.ranges == was.ranges + [range]
    else => false
  }
}

spec fn Draft.changes_only(self, earlier: Draft, name: Text) -> Bool {
  identical(@centers, earlier.centers) and @last_town() == name and every other: Text {
    other == name or @towns.get(other) == earlier.towns.get(other)
  }
}

spec fn are_usable(ranges: [Range], centers: Map<Zone, Text>) -> Bool {
  gives_one_zone_each(ranges) and every range in ranges { centers.has(range.zone) }
}

spec fn is_kept(draft: DraftTown?, town: Town?) -> Bool {
  match draft {
    some(listed) => town is some(kept)
      and kept.last_batch == listed.last_batch
      and route_alike(kept.routing.ranges, listed.ranges)
    none => town is none
  }
}

proof fn each_line_is_added(earlier: Draft, draft: Draft, entries: [Entry], at: Int) {
  require 0 <= at < entries.size
  claim is_in_order(entries[..at + 1])
    == (is_in_order(entries[..at]) and may_follow(entries[at], entries[..at]))
  claim if earlier.is_stated_by(entries[..at]) {
    earlier.has_room_for(entries[at], at == 0) == may_follow(entries[at], entries[..at])
  }

  claim if earlier.is_stated_by(entries[..at])
      and earlier.has_room_for(entries[at], at == 0)
      and draft.extends(earlier, entries[at]) {
    draft.is_stated_by(entries[..at + 1])
  }

  prove entries[..at + 1] == entries[..at] + [entries[at]]

  one_more_line(entries[..at], entries[at])
}

proof fn one_more_line(earlier: [Entry], entry: Entry) {
  claim is_in_order(earlier + [entry]) == (is_in_order(earlier) and may_follow(entry, earlier))
  claim town_after(earlier + [entry])
    == if entry is :town(name, _) { some(name) } else { town_after(earlier) }
  claim every name: Text {
    if entry is :range(range) and town_after(earlier) == name {
      ranges_of(earlier + [entry], name) == ranges_of(earlier, name) + [range]
    } else {
      ranges_of(earlier + [entry], name) == ranges_of(earlier, name)
    }
  }
}

proof fn flawless_if_usable(draft: Draft, entries: [Entry]) {
  require is_in_order(entries), draft.is_stated_by(entries)
  claim is_flawless(entries)
    == (not draft.is_miscounted()
      and every _, town in draft.towns { are_usable(town.ranges, draft.centers) })
}
