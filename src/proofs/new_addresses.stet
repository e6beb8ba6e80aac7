// Why each house on an M line ends up at one address, and no moves or renamings take two houses to
// the same one.
part of harm

proof fn every_move_is_safe(run: Run) {
  require run.is_as_claimed()
  claim moves_houses_safely(run.before, run.lines, run.after)

  prove every line in run.lines {
    every was: House { arrives_safely(run.before, run.lines, run.after, line, was) }
  } by {
    if line is :move(range, _, _)
        and is_sender(run.lines, was.town)
        and range.block.has(was.address) {
      if run.changes.moves.first_where(each => batch.states(line, was.town, each)) is some(move) {
        house_arrives(run, line, move, was)
      }
    }
  }
}

proof fn line_has_its_move(changes: Batch, lines: [Entry], line: Entry) {
  require changes.is_stated_by(lines), lines.has(line), line is :move(_, _, _)
  claim any move in changes.moves { batch.states(line, changes.header.town, move) }
}

proof fn line_sends_as_its_move(line: Entry, move: Move, was: House, now: House) {
  require batch.states(line, was.town, move)
  claim sends(line, was, now) == (now.town == move.town and move.takes(was.address, now.address))
}

// Whether one of the batch's moves takes the house there.
spec fn carries(changes: Batch, move: Move, was: House, now: House) -> Bool {
  changes.moves.has(move)
    and was.town == changes.header.town
    and now.town == move.town
    and move.takes(was.address, now.address)
}

proof fn house_arrives(run: Run, line: Entry, move: Move, was: House) {
  require run.is_as_claimed(), run.lines.has(line), run.changes.moves.has(move)
  require was.town == run.changes.header.town,
    batch.states(line, was.town, move),
    move.range.block.has(was.address)
  claim arrives_safely(run.before, run.lines, run.after, line, was)

  number = was.address.number + move.shift()
  now = House { town: move.town, address: Address { street: move.to.street, number } }
  line_sends_as_its_move(line, move, was, now)
  old_zone_is_true(run, move, was, now)
  new_zone_is_true(run, move, was, now)
  screening.no_house_moves_twice(run.changes)
  prove every other: House {
    if ends_up(run.lines, was, other) { other == now }
  }
}

proof fn old_zone_is_true(run: Run, move: Move, was: House, now: House) {
  require run.is_as_claimed(), carries(run.changes, move, was, now)
  claim routes(ranges_of(run.before, was.town), was.address, move.range.zone)

  ranges = run.current.towns[was.town].routing.ranges
  prove screening.is_in_guide(move.range, ranges)
}

proof fn new_zone_is_true(run: Run, move: Move, was: House, now: House) {
  require run.is_as_claimed(), carries(run.changes, move, was, now)
  claim routes(ranges_of(run.after, now.town), now.address, move.to.zone)

  prove run.changes.brings(now.town, now.address, move.to.zone)
  prove routes(run.updated.towns[now.town].routing.ranges, now.address, move.to.zone)
}

proof fn is_carried(changes: Batch, lines: [Entry], was: House, now: House) {
  require changes.is_stated_by(lines), was.town == changes.header.town
  require is_moved(lines, was.address), ends_up(lines, was, now)
  claim any move in changes.moves { carries(changes, move, was, now) }

  if lines.first_where(each => sends(each, was, now)) is some(line) {
    line_has_its_move(changes, lines, line)
    if changes.moves.first_where(each => batch.states(line, was.town, each)) is some(move) {
      line_sends_as_its_move(line, move, was, now)
    }
  }
}

proof fn is_alone(run: Run, move: Move, was: House, now: House, other: House) {
  require run.changes.is_stated_by(run.lines), run.current.is_stated_by(run.before)
  require carries(run.changes, move, was, now), sharing.has_room(run.current, run.changes, move)
  require covers(ranges_of(run.before, other.town), other.address), ends_up(run.lines, other, now)
  claim other == was

  if other.town == was.town and is_moved(run.lines, other.address) {
    is_carried(run.changes, run.lines, other, now)
  } else {
    lines_say_the_same(run.changes, run.lines, other.address)
    cover_alike(
      ranges_of(run.before, other.town),
      run.current.towns[other.town].routing.ranges,
      other.address,
    )

    // The other house would be a resident, and the move meets none.
    prove sharing.has_resident(run.current, run.changes, now.town, now.address)
  }
}

proof fn houses_stay_apart(run: Run) {
  require run.is_as_claimed()
  claim keeps_houses_apart(run.before, run.lines)

  prove every now: House {
    every a: House {
      every b: House {
        if occupies(run.before, run.lines, a, now) and occupies(run.before, run.lines, b, now) {
          a == b
        }
      }
    }
  } by {
    if is_sender(run.lines, a.town) and is_moved(run.lines, a.address) {
      moved_house_is_alone(run, a, b, now)
    } else if is_sender(run.lines, b.town) and is_moved(run.lines, b.address) {
      moved_house_is_alone(run, b, a, now)
    } else if is_sender(run.lines, now.town) {
      house_stays(run, a, now)
      house_stays(run, b, now)
    }
  }
}

proof fn moved_house_is_alone(run: Run, was: House, other: House, now: House) {
  require run.is_as_claimed(), is_sender(run.lines, was.town), is_moved(run.lines, was.address)
  require ends_up(run.lines, was, now), occupies(run.before, run.lines, other, now)
  claim other == was

  is_carried(run.changes, run.lines, was, now)
  if run.changes.moves.first_where(each => carries(run.changes, each, was, now)) is some(move) {
    is_alone(run, move, was, now, other)
  }
}

proof fn house_stays(run: Run, was: House, now: House) {
  require run.changes.is_stated_by(run.lines), run.current.is_stated_by(run.before)
  require is_sender(run.lines, was.town), not is_moved(run.lines, was.address)
  require occupies(run.before, run.lines, was, now)
  claim run.current.towns.get(was.town) is some(town)
    and sharing.stays(town.routing.ranges, run.changes, was.address)
    and run.changes.new_address(was.address) == now.address

  lines_say_the_same(run.changes, run.lines, was.address)
  cover_alike(
    ranges_of(run.before, was.town),
    run.current.towns[was.town].routing.ranges,
    was.address,
  )
}
