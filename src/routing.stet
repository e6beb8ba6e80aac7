// A town's ranges, which can only exist if they give no address two zones.
import ./addresses { Address, Block, Range, Zone, covers, routes }
import ./index { Index }

pub spec fn gives_one_zone_each(ranges: [Range]) -> Bool {
  every address: Address {
    every a in ranges {
      every b in ranges {
        if a.block.has(address) and b.block.has(address) { a.zone == b.zone }
      }
    }
  }
}

pub type Routing { pub readonly ranges: List<Range> }
  claim gives_one_zone_each(@ranges)
  claim every range in @ranges { range.block.has(range.block.first()) }

// The ranges at these two positions put the block in different zones.
pub data Clash { block: Block, earlier: Size, later: Size }
pub data Clashes { list: List<Clash> } where not list.is_empty()

// Only this many are listed, since a few thousand ranges that all overlap have millions of clashes.
const clashes_per_range = 20

// Where ranges of one zone overlap, all but one are trimmed, so that no address is listed twice.
pub fn Routing.of(ranges: [Range]) -> Routing {
  claim succeeds == gives_one_zone_each(ranges)
  claim if succeeds {
    every address: Address {
      every zone: Zone {
        routes(result.ranges, address, zone) == routes(ranges, address, zone)
      }
    }
  }

  owners = Index.of(ranges)
  var trimmed = List<Range>(), clashes = List<Clash>()
  for at, range in ranges {
    invariant every done in 0..at {
      is_settled(owners, trimmed, clashes, ranges[done].block, done)
    }

    clash_limit = clashes.size + clashes_per_range
    pieces = owners.split(range.block)
    for count, piece in pieces {
      invariant every part in trimmed { agrees(owners, part.block, part.zone) }
      invariant if gives_one_zone_each(ranges) { clashes.is_empty() }
      invariant every done in 0..at {
        is_settled(owners, trimmed, clashes, ranges[done].block, done)
      }

      invariant every done in pieces[..count] {
        is_settled(owners, trimmed, clashes, done.block, at)
      }

      owner = piece.owner else panic("every address of an indexed range has an owner")
      if owner == at {
        trimmed.push(Range { block: piece.block, zone: range.zone })
      } else if ranges[owner].zone != range.zone and clashes.size < clash_limit {
        clashes.push(Clash { block: piece.block, earlier: min(owner, at), later: max(owner, at) })
      }
    }
  }

  if not clashes.is_empty() { fail Clashes { list: clashes } }
  Routing { ranges: trimmed }
}

// Whether every address of the block is owned by a range of this zone.
spec fn agrees(owners: Index, block: Block, zone: Zone) -> Bool {
  every address: Address {
    if block.has(address) {
      owners.owner_of(address) is some(owner) and owners.ranges.get(owner)?.zone == zone
    }
  }
}

// For a block of the range at `at`: what it owns is kept, and it agrees unless a clash was found.
spec fn is_settled(
  owners: Index,
  trimmed: [Range],
  clashes: [Clash],
  block: Block,
  at: Int,
) -> Bool {
  (if clashes.is_empty() and owners.ranges.get(at) is some(range) {
    agrees(owners, block, range.zone)
  })
    and every address: Address {
      if block.has(address) and owners.owner_of(address) == at { covers(trimmed, address) }
    }
}
