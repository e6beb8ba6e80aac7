import ./batch_reader
import ./guide
import ./samples { next_batch, sample_guide }
import ./update

fn account_of(lines: [Text]) -> List<Text> {
  current = guide.parse(sample_guide())
  applied = batch_reader.parse(next_batch(lines))
  updated = update.apply(current, applied)
  account = Account.of(current, applied, updated)
  account.changes.map(change => {
    zone = change.zone.map(known => "{known}") else "none"
    "{change.was.block} {change.was.zone} > {change.street} {zone}"
  })
    + account.moves.map(move => "{move.departure()} > {move.arrival().block}")
    + account.gains.map(gain => "new {gain.block} {gain.zone}")
}

test "an address that ends up as it was isn't listed" {
  expect account_of(["D|ELM ST|1|100|B|1", "I|ELM ST|1|99|O|1", "I|ELM ST|2|100|E|2"])
    == ["ELM ST 2-100 even 1 > ELM ST 2"]
  expect account_of(["I|ELM ST|0|120|B|1"])
    == ["new ELM ST 0-0 even 1", "new ELM ST 101-120 both 1"]
  expect account_of(["X|ELM ST|1|100|B|1", "I|ELM ST|1|80|B|1"])
    == ["ELM ST 81-100 both 1 > ELM ST none"]
}

test "neighboring retirements within one range are one change" {
  expect account_of(["X|ELM ST|1|10|B|1", "X|ELM ST|11|20|B|1"])
    == ["ELM ST 1-20 both 1 > ELM ST none"]
}

test "a renamed address is neither lost nor gained" {
  expect account_of([
    "N|ELM ST|KING RD",
    "D|ELM ST|1|10|B|1",
    "I|KING RD|1|10|B|2",
    "X|ELM ST|91|100|B|1",
  ])
    == [
      "ELM ST 1-10 both 1 > KING RD 2",
      "ELM ST 11-90 both 1 > KING RD 1",
      "ELM ST 91-100 both 1 > ELM ST none",
    ]
}

test "a move is neither a loss nor a gain, but an insertion in its place is a gain" {
  expect account_of([
    "M|ELM ST|1|100|B|1|ELM ST|11|2|",
    "I|ELM ST|1|10|B|1",
    "I|ELM ST|101|120|B|2",
  ])
    == [
      "ELM ST 1-100 both > ELM ST 11-110 both",
      "new ELM ST 1-10 both 1",
      "new ELM ST 111-120 both 2",
    ]
  expect account_of(["M|OAK AVE|0|10|O|1|OAK AVE|1|1|Bolton", "I|OAK AVE|1|9|O|1"])
    == ["OAK AVE 1-9 odd > OAK AVE 1-9 odd", "new OAK AVE 1-9 odd 1"]
}

test "a move that keeps its addresses is a change of zone, if any" {
  expect account_of(["M|ELM ST|0|10|O|1|ELM ST|1|1|"]) == []
  expect account_of(["M|ELM ST|0|10|O|1|ELM ST|1|2|Ashby"]) == ["ELM ST 1-9 odd 1 > ELM ST 2"]
  expect account_of(["M|ELM ST|100|100|E|1|ELM ST|100|1|", "N|ELM ST|OAK AVE", "N|OAK AVE|ELM ST"])
    == [
      "ELM ST 1-99 both 1 > OAK AVE 1",
      "OAK AVE 1-99 odd 1 > ELM ST 1",
      "OAK AVE 2-98 even 2 > ELM ST 2",
    ]
}

test "a retired address that a moved house takes is listed only if its zone changes" {
  moved = "OAK AVE 1-9 odd > ELM ST 1-9 odd"
  expect account_of(["X|ELM ST|1|9|O|1", "M|OAK AVE|1|9|O|1|ELM ST|1|1|"]) == [moved]
  expect account_of(["X|ELM ST|1|11|O|1", "M|OAK AVE|1|9|O|1|ELM ST|1|2|"])
    == ["ELM ST 1-9 odd 1 > ELM ST 2", "ELM ST 11-11 odd 1 > ELM ST none", moved]
}

fn new_streets_after(lines: [Text]) -> List<Text> {
  current = guide.parse(sample_guide())
  updated = update.apply(current, batch_reader.parse(next_batch(lines)))
  new_streets(current, updated).map(each => "{each.town}: {each.street}")
}

test "a street is new to each town that had no range on it, however it comes" {
  expect new_streets_after([
    "M|OAK AVE|1|9|O|1|Oak Avenue|1|3|Bolton",
    "M|OAK AVE|11|19|O|1|ELM ST|101|3|Bolton",
    "M|OAK AVE|21|29|O|1|YEW ST|1|1|",
    "I|Ash Street|1|9|O|1",
    "I|ASH ST|2|8|E|2",
    "N|ELM ST|KING RD",
  ]) == ["ASHBY: ASH ST", "ASHBY: KING RD", "ASHBY: YEW ST", "BOLTON: OAK AVE"]
}

test "a name that the town had isn't new, and nor is one that ends up with no range" {
  expect new_streets_after(["N|ELM ST|OAK AVE", "N|OAK AVE|ELM ST"]) == []
  expect new_streets_after(["X|ELM ST|1|100|B|1", "I|Elm Street|201|209|B|2"]) == []
  expect new_streets_after(["X|ELM ST|1|100|B|1", "N|ELM ST|KING RD"]) == []
}
