import ./addresses { Sides }

fn elm(low: Int, high: Int, sides: Sides, zone: Zone) -> Range {
  Range { block: Block { street: "ELM ST", low, high, sides }, zone }
}

test "opposite sides and neighboring ranges may be in different zones" {
  ranges = [elm(1, 99, :odd, 1), elm(2, 98, :even, 2), elm(100, 199, :both, 3)]
  expect Routing.of(ranges).ranges == ranges
}

test "one shared address is a clash" {
  _ = Routing.of([elm(99, 199, :both, 2), elm(1, 99, :odd, 1)]) catch clashes {
    expect clashes.list == [Clash { block: elm(99, 99, :odd, 1).block, earlier: 0, later: 1 }]
    return
  }

  panic("99 ELM ST was given two zones")
}

test "an overlap within one zone is listed once" {
  expect Routing.of([elm(1, 50, :both, 1), elm(1, 50, :both, 1), elm(41, 99, :odd, 1)]).ranges
    == [elm(1, 50, :both, 1), elm(51, 99, :odd, 1)]
}

test "ranges that all overlap are each named, without a clash for every pair" {
  ranges = List.filled_by(300, low => elm(low, low + 500, :both, low))
  _ = Routing.of(ranges) catch clashes {
    expect clashes.list.size <= 20 * 300
    expect Set.of(clashes.list.map(clash => clash.later)).size == 299
    return
  }

  panic("overlapping ranges were accepted")
}
