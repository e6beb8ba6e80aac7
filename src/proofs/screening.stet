// Why lines that don't overlap remove no address twice.
part of screening

spec fn are_disjoint(lines: [RangeLine]) -> Bool {
  every address: Address {
    every i, a in lines {
      every j, b in lines {
        if a.range.block.has(address) and b.range.block.has(address) { i == j }
      }
    }
  }
}

proof fn disjoint_lines_name_once(lines: [RangeLine]) {
  claim are_disjoint(lines) == every address: Address { times_named(lines, address) <= 1 }
}

pub proof fn no_house_moves_twice(changes: Batch) {
  require removes_no_address_twice(changes)
  claim moving.move_no_house_twice(changes.moves)
}
