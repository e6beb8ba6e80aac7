// What the search for renamed houses that meet others has to show, along the way.
part of sharing

spec fn are_clear_of(moves: [Move], staying: [Range], changes: Batch) -> Bool {
  every address: Address {
    if covers(staying, address) {
      every move in moves { not move.fills(changes.new_address(address)) }
    }
  }
}

spec fn differ_once_renamed(staying: [Range], changes: Batch) -> Bool {
  every a: Address {
    every b: Address {
      if covers(staying, a)
          and covers(staying, b)
          and changes.new_address(a) == changes.new_address(b) {
        a == b
      }
    }
  }
}

spec fn comes_from(street: Text, block: Block, occupied: Index, staying: [Range]) -> Bool {
  every address: Address {
    if block.has(address) {
      occupied.owner_of(address) is some(owner) and staying.get(owner)?.block.street == street
    }
  }
}
