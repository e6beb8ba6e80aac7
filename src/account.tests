import ./guide
import ./samples { next_batch, sample_guide }
import ./update

fn account_of(lines: [Text]) -> List<Text> {
  current = guide.parse(sample_guide())
  applied = batch.parse(next_batch(lines))
  updated = update.apply(current, applied)
  account = Account.of(current.towns["ASHBY"].routing, applied, updated.towns["ASHBY"].routing)
  account.changes.map(change => {
    zone = change.zone.map(known => "{known}") else "none"
    "{change.was.block} {change.was.zone} > {change.street} {zone}"
  }) + account.gains.map(gain => "new {gain.block} {gain.zone}")
}

test "an address that ends up as it was isn't listed" {
  expect account_of(["D|ELM ST|1|100|B|1", "I|ELM ST|1|99|O|1", "I|ELM ST|2|100|E|2"])
    == ["ELM ST 2-100 even 1 > ELM ST 2"]
  expect account_of(["I|ELM ST|0|120|B|1"])
    == ["new ELM ST 0-0 even 1", "new ELM ST 101-120 both 1"]
  expect account_of(["X|ELM ST|1|100|B|1", "I|ELM ST|1|80|B|1"])
    == ["ELM ST 81-100 both 1 > ELM ST none"]
}

test "a renamed address is neither lost nor gained" {
  expect account_of([
    "N|ELM ST|KING RD",
    "D|ELM ST|1|10|B|1",
    "I|KING RD|1|10|B|2",
    "X|ELM ST|91|100|B|1",
  ])
    == [
      "ELM ST 1-10 both 1 > KING RD 2",
      "ELM ST 11-90 both 1 > KING RD 1",
      "ELM ST 91-100 both 1 > ELM ST none",
    ]
}
