// Why a file that's written a town at a time ends up with just what the guide holds.
part of guide

spec fn is_opening(entries: [Entry], ranges: Int, towns: Int) -> Bool {
  is_in_order(entries)
    and entries.first() is some(:count(stated_ranges, stated_towns))
    and stated_ranges == ranges
    and stated_towns == towns
    and (every entry in entries { entry is :count(_, _) | :zone(_, _) })
    and range_count(entries) == 0
    and town_count(entries) == 0
    and every name: Text { ranges_of(entries, name).size == 0 }
}

// Whether these lines state all of the guide but the towns that are still to come.
spec fn Guide.is_begun_by(self, entries: [Entry], to_come: SpecMap<Text, Town>) -> Bool {
  is_in_order(entries)
    and has_just_centers(entries, @centers)
    and (every name, town in @towns {
      to_come.has(name)
        or (entries.has(:town(name, town.last_batch))
          and route_alike(town.routing.ranges, ranges_of(entries, name)))
    })
    and (every entry in entries {
      if entry is :town(name, number) {
        not to_come.has(name) and @towns.get(name)?.last_batch == number
      }
    })
    and every name: Text {
      (@towns.has(name) and not to_come.has(name)) or ranges_of(entries, name).size == 0
    }
}

spec fn ranges_in(towns: SpecMap<Text, Town>) -> Int {
  towns.entry_list().sum(town => town.value.routing.ranges.size)
}

spec fn range_entries(ranges: [Range]) -> List<Entry> { ranges.map(range => Entry.range(range)) }

spec fn adds_town(earlier: [Entry], entries: [Entry], name: Text, town: Town) -> Bool {
  heading = Entry.town(name, town.last_batch)
  (if is_in_order(earlier) and may_follow(heading, earlier) { is_in_order(entries) })
    and entries.has(heading)
    and (earlier.size == 0 or entries.first() == earlier.first())
    and range_count(entries) == range_count(earlier) + town.routing.ranges.size
    and town_count(entries) == town_count(earlier) + 1
    and (every entry in earlier { entries.has(entry) })
    and (every entry in entries { entry is :range(_) or entry == heading or earlier.has(entry) })
    and (if ranges_of(earlier, name).size == 0 {
      route_alike(town.routing.ranges, ranges_of(entries, name))
    })
    and every other: Text {
      other == name or ranges_of(entries, other) == ranges_of(earlier, other)
    }
}

proof fn town_is_added(earlier: [Entry], name: Text, town: Town, sorted: [Range]) {
  require route_alike(town.routing.ranges, sorted), sorted.size == town.routing.ranges.size

  spec heading = Entry.town(name, town.last_batch)
  claim adds_town(earlier, earlier + [heading] + range_entries(sorted), name, town)

  ranges_are_added(earlier + [heading], name, sorted)
}

proof fn ranges_are_added(earlier: [Entry], name: Text, ranges: [Range]) {
  require town_after(earlier) == name

  spec entries = earlier + range_entries(ranges)
  claim town_after(entries) == name and is_in_order(entries) == is_in_order(earlier)
  claim ranges_of(entries, name) == ranges_of(earlier, name) + ranges
  claim every other: Text {
    other == name or ranges_of(entries, other) == ranges_of(earlier, other)
  }

  if ranges.last() is some(last) {
    others = ranges[..ranges.size - 1]
    ranges_are_added(earlier, name, others)
  }
}
