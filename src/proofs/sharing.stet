// What the search for houses that meet has to show, along the way.
part of sharing

spec fn is_avoided_in(current: Guide, changes: Batch, town: Text) -> Bool {
  (every move in changes.moves {
    if move.town == town { has_room(current, changes, move) }
  })
    and if town == changes.header.town {
      current.towns.get(town) is some(sender) and merges_no_houses(sender.routing.ranges, changes)
    }
}

spec fn never_meet(these: [Group], those: [Group]) -> Bool {
  every address: Address {
    every a in these {
      every b in those {
        if a.range.block.has(address) and b.range.block.has(address) { a.source == b.source }
      }
    }
  }
}

// Whether a search for this block blames no line. An untouched house has no line, and a move that
// it meets is left to its own search.
spec fn Occupants.allow(self, source: Source, block: Block) -> Bool {
  every address: Address {
    if block.has(address) and @index.owner_of(address) is some(owner) {
      @groups.get(owner) is some(other)
        and (other.source == source or (source is :untouched and other.source is :moved(_)))
    }
  }
}

// A renamed group is under a new name. The groups have only houses that stay, and all of those that
// end up on these streets, each with its old street's source.
spec fn are_residents_on(
  groups: [Group],
  streets: Set<Text>,
  ranges: [Range],
  changes: Batch,
) -> Bool {
  (every group in groups {
    group.source is :untouched
      or (group.source is :renamed(_, _)
        and any _, renaming in changes.renamings { renaming.to == group.range.block.street })
  })
    and (every group in groups {
      every address: Address {
        if group.range.block.has(address) {
          any former: Address {
            stays(ranges, changes, former)
              and changes.new_address(former) == address
              and group.source == source_of(former.street, changes)
          }
        }
      }
    })
    and every former: Address {
      if stays(ranges, changes, former) and streets.has(changes.new_name(former.street)) {
        any group in groups {
          group.range.block.has(changes.new_address(former))
            and group.source == source_of(former.street, changes)
        }
      }
    }
}
