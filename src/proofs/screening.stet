// Why lines that don't overlap remove no address twice.
part of screening

spec fn are_disjoint(lines: [RangeLine]) -> Bool {
  every address: Address {
    every i, a in lines {
      every j, b in lines {
        if a.range.block.has(address) and b.range.block.has(address) { i == j }
      }
    }
  }
}

proof fn disjoint_lines_name_once(lines: [RangeLine]) {
  claim are_disjoint(lines) == every address: Address { times_named(lines, address) <= 1 }

  prove every address: Address {
    (times_named(lines, address) <= 1) == every i, a in lines {
      every j, b in lines {
        if a.range.block.has(address) and b.range.block.has(address) { i == j }
      }
    }
  } by {
    at_most_one_passes(lines, each => each.range.block.has(address))
  }
}

pub proof fn no_house_moves_twice(changes: Batch) {
  require removes_no_address_twice(changes)
  claim moving.move_no_house_twice(changes.moves)

  prove every address: Address {
    every a in changes.moves {
      every b in changes.moves {
        if a.range.block.has(address) and b.range.block.has(address) { a == b }
      }
    }
  } by {
    prove times_removed(changes, address) <= 1
    at_most_one_passes(changes.moves, move => move.range.block.has(address))
  }
}

proof fn at_most_one_passes<T: Exact>(items: [T], passes: fn(T) -> Bool) {
  claim (items.count(passes) <= 1) == every i, a in items {
    every j, b in items {
      if passes(a) and passes(b) { i == j }
    }
  }

  if items.size > 0 {
    at_most_one_passes(items[..items.size - 1], passes)
    count_range(items[..items.size - 1], passes)
  }
}
