import ./samples { fixed, next_batch, sample_guide }

fn rejections_of(file: Str) -> List<Text> {
  current = guide.parse(sample_guide())
  changes = batch.parse(file)
  {
    check_turn(current, changes.header)
    check_changes(current, changes)
  } catch rejected {
    return rejected.file().lines().map(line => "{line}")
  }

  []
}

test "each town's batches come in their own order" {
  expect rejections_of(fixed(["H|ASHBY|7", "T|7|0"])) == []
  expect rejections_of(fixed(["H|BOLTON|1", "T|1|0"])) == []
  expect rejections_of(fixed(["H|CAREY|1", "T|1|0"])) == ["E20 0000001 CAREY isn't in the guide"]
  expect rejections_of(fixed(["H|ASHBY|6", "T|6|0"]))
    == ["E21 0000001 the guide is already at batch 6 for ASHBY"]
  expect rejections_of(fixed(["H|ASHBY|8", "T|8|0"]))
    == ["E22 0000001 batch 7 for ASHBY has to come first"]
}

test "every change that doesn't fit the guide is reported, in the batch's order" {
  expect rejections_of(next_batch([
    "N|ASH ST|YEW ST",
    "X|ELM ST|91|110|B|1",
    "D|OAK AVE|1|10|B|1",
    "I|FIR ST|1|9|O|4",
  ]))
    == [
      "E34 0000002 ASH ST isn't in the guide",
      "E31 0000003 ELM ST 101-110 both isn't in the guide",
      "E32 0000004 OAK AVE 2-10 even is in zone 2, not 1",
      "E30 0000005 zone 4 has no answering center",
    ]
}

test "an address can't be both deleted and retired, but its neighbor across the street can" {
  expect rejections_of(next_batch(["D|ELM ST|1|9|O|1", "X|ELM ST|9|20|B|1"]))
    == ["E33 0000003 line 2 also removes ELM ST 9-9 odd"]
  expect rejections_of(next_batch(["D|ELM ST|1|9|O|1", "X|ELM ST|1|9|E|1"])) == []
}

test "an insertion can't use a name that the batch does away with" {
  expect rejections_of(next_batch(["I|ELM ST|101|199|O|1", "N|ELM ST|KING RD"]))
    == ["E36 0000002 line 3 renames ELM ST, so insert under KING RD"]
  expect rejections_of(next_batch(["I|ELM ST|101|199|O|1", "N|ELM ST|KING RD", "N|OAK AVE|ELM ST"]))
    == []
}
