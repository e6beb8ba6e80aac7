import ./batch_reader
import ./samples { fixed }

test "a street is renamed once, even if its new name is renamed too" {
  batch = batch_reader.parse(fixed(["H|A|7", "N|ASH ST|ELM ST", "N|ELM ST|OAK ST", "T|7|2"]))
  expect ["ASH ST", "ELM ST", "OAK ST"].map(street => batch.new_name(street))
    == ["ELM ST", "OAK ST", "OAK ST"]
}
