// Why the checks on the proposed ranges refuse only a batch that would do harm.
part of update

proof fn coverage_is_as_foretold(before: [Range], changes: Batch, after: [Range]) {
  require does_just_what_it_says(before, changes, after)
  claim keeps_coverage(before, changes, after) == would_keep_coverage(before, changes)
}

proof fn deletion_is_harmless(
  before: [Range],
  changes: Batch,
  after: [Range],
  deletion: RangeLine,
) {
  require changes.deletions.has(deletion), screening.removes_no_address_twice(changes)
  require screening.is_in_guide(deletion.range, before), keeps_coverage(before, changes, after)
  claim is_harmless(deletion, changes, after)
}

spec fn adds_just(was: Town, moves: [Move], now: Town) -> Bool {
  now.last_batch == was.last_batch and every address: Address {
    every zone: Zone {
      routes(now.routing.ranges, address, zone)
        == (routes(was.routing.ranges, address, zone)
          or any move in moves { move.fills(address) and move.to.zone == zone })
    }
  }
}

proof fn annexation_is_complete(was: Town, changes: Batch, name: Text, moves: [Move], now: Town) {
  require moves.size > 0, changes.sends_just(moves, name), adds_just(was, moves, now)
  claim has_annexed(was, changes, name, now)

  prove moves.has(moves[0])
}
