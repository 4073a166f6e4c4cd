import ./helpers { plan }

const now = Moment.epoch()

test "an account can have eight exports, whatever other accounts have" {
  var state = State.new()
  for id in 1..=8 { expect begin(edit state, "ann", 100, now) == id }
  expect begin(edit state, "ann", 100, now) fails :quota
  expect begin(edit state, "anna", 50, now) == 1
  expect list(state, "anna") == ["1 open time=1970-01-01T00:00:00.000Z limit=50"]
}

// Describes each part by its first key and its counts.
fn outline(state: State, id: ExportId) -> List<Text> {
  state.parts.all().under(("ann", id)).values().map(part => {
    contents = part.contents
    "{contents.first_key} +{contents.added} ~{contents.edited} -{contents.deleted}"
  })
}

test "edits in the middle of planning don't change the plan" {
  batch_size = each(1..=6)
  var state = State.new()
  for key in ["!", "b", "d", "f", "h"] { state.put("ann", key, "x") }
  state.put("anna", "a", "x")

  id = begin(edit state, "ann", 150, now)  // Each entry takes 75 bytes.
  plan_batch(edit state, "ann", id, batch_size)
  for key in ["a", "e", "h", "z"] { state.put("ann", key, "something longer") }
  for key in ["b", "d"] { state.delete("ann", key) }
  plan(edit state, id, batch_size)

  expect outline(state, id) == ["! +2 ~0 -0", "d +2 ~0 -0", "h +1 ~0 -0"]
  expect state.export("ann", id).part_count() == 3
}

test "an empty account has no parts" {
  var state = State.new()
  id = begin(edit state, "ann", 100, now)
  state.put("ann", "late", "x")
  plan(edit state, id)
  expect outline(state, id).is_empty()
}
