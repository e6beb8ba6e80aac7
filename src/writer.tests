import sim
import tasks
import ./addresses { Block }

fn written_streets(streets: [Text]) -> Text {
  var file = Writer()
  for street in streets {
    file.add_range(Range { block: Block { street, low: 1, high: 9, sides: :odd }, zone: 1 })
  }

  file.into_text()
}

fn written_name(name: Text, field: Field) -> Text {
  var file = Writer()
  if field == :town { file.add_town(name, 0) } else { file.add_zone(1, name) }
  file.into_text()
}

test "a street that would read back as another is never written" {
  sim.allow_panics(1)
  street: Text = each("ELM STREET", "Elm St", "ELM ST ", "ELM\nST", "PEÑA BLVD", "", "X".repeat(49))
  expect written_streets(["ELM ST", "OAK ST"]).lines().size == 2
  expect tasks.isolated(() => written_streets(["ELM ST", street])) fails tasks.StopReport { .. }
}

test "a town or a center that would read back as another is never written" {
  sim.allow_panics(1)
  name: Text = each("Ashby", "ST. MARY", " ASHBY", "", "X".repeat(41))
  field = each(Field.town, Field.center)
  expect written_name("ASHBY", field).contains("ASHBY")
  expect tasks.isolated(() => written_name(name, field)) fails tasks.StopReport { .. }
}
