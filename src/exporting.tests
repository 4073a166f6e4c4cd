import ./helpers { entry, fetch, plan, planned_export }

const now = Moment.epoch()

test "an account can have eight exports, whatever other accounts have" {
  var state = State.new()
  for id in 1..=8 { expect begin(edit state, "ann", 100, now) == id }
  expect begin(edit state, "ann", 100, now) fails :quota
  expect begin(edit state, "anna", 50, now) == 1
  expect list(state, "anna") == ["1 open time=1970-01-01T00:00:00.000Z limit=50"]
}

// Describes each part by its first key and its counts.
fn outline(state: State, id: ExportId) -> List<Text> {
  state.parts.all().under(("ann", id)).values().map(part => {
    contents = part.contents
    "{contents.first_key} +{contents.added} ~{contents.edited} -{contents.deleted}"
  })
}

test "edits in the middle of planning don't change the plan" {
  batch_size = each(1..=6)
  var state = State.new()
  for key in ["!", "b", "d", "f", "h"] { state.put("ann", key, "x") }
  state.put("anna", "a", "x")

  id = begin(edit state, "ann", 150, now)  // Each entry takes 75 bytes.
  plan_batch(edit state, "ann", id, batch_size)
  for key in ["a", "e", "h", "z"] { state.put("ann", key, "something longer") }
  for key in ["b", "d"] { state.delete("ann", key) }
  plan(edit state, id, batch_size)

  expect outline(state, id) == ["! +2 ~0 -0", "d +2 ~0 -0", "h +1 ~0 -0"]
  expect state.export("ann", id).part_count() == 3
}

test "an empty account has no parts" {
  var state = State.new()
  id = begin(edit state, "ann", 100, now)
  state.put("ann", "late", "x")
  plan(edit state, id)
  expect outline(state, id).is_empty()
}

test "the supplement has each record's net change, up to closing time" {
  var state = State.new()
  for key in ["deleted", "edited", "recreated", "untouched"] { state.put("ann", key, "old") }
  id = planned_export(edit state, 1_000)

  for key in ["deleted", "recreated"] { state.delete("ann", key) }
  for key in ["added", "edited", "fleeting"] { state.put("ann", key, "draft") }
  for key in ["added", "edited", "recreated"] { state.put("ann", key, "new") }
  state.delete("ann", "fleeting")
  close(edit state, "ann", id, now)

  for key in ["deleted", "late", "untouched"] { state.put("ann", key, "too late") }
  state.delete("ann", "added")
  plan(edit state, id)
  close(edit state, "ann", id, now)

  expect outline(state, id) == ["deleted +4 ~0 -0", "added +1 ~2 -1"]
  expect fetch(state, id, 2)
    == entry("ADD", "added", "new")
      + "DELETE deleted\n"
      + entry("EDIT", "edited", "new")
      + entry("EDIT", "recreated", "new")
}

test "a supplement is empty if nothing changed, and is cut into parts if it's large" {
  var state = State.new()
  (quiet, busy) = (planned_export(edit state, 150), planned_export(edit state, 150))
  close(edit state, "ann", quiet, now)
  for key in ["a", "b", "c"] { state.put("ann", key, "x") }
  close(edit state, "ann", busy, now)

  for id in [quiet, busy] { plan(edit state, id) }
  expect outline(state, quiet).is_empty()
  expect outline(state, busy) == ["a +2 ~0 -0", "c +1 ~0 -0"]
}

test "an export with a prefix has just the records under it, and counts them" {
  batch_size = each(1..=5)
  var state = State.new()
  for key in ["M/a", "m", "m/", "m/a", "m/~", "m0"] { state.put("ann", key, "old") }
  id = begin(edit state, "ann", 1_000, now, prefix: "m/")
  for key in ["m.", "m/a", "m/b", "m/c", "m0"] { state.put("ann", key, "new") }
  for key in ["m", "m/"] { state.delete("ann", key) }
  plan(edit state, id, batch_size)
  close(edit state, "ann", id, now)
  plan(edit state, id, batch_size)

  export = state.export("ann", id)
  expect outline(state, id) == ["m/ +3 ~0 -0", "m/ +2 ~1 -1"]
  expect export.snapshot.records == 3 and export.supplement?.records == 4
  expect fetch(state, id, 1) == ["m/", "m/a", "m/~"].map(key => entry("ADD", key, "old")).join("")
}

test "planning spends no batches on the records before or after the prefix" {
  var state = State.new()
  for folder in ["a", "b", "c"] {
    for at in 0..3 { state.put("ann", "{folder}/{at}", "x") }
  }

  id = begin(edit state, "ann", 1_000, now, prefix: "b/")
  plan_batch(edit state, "ann", id, 3)
  expect state.export("ann", id).planning is none and outline(state, id) == ["b/0 +3 ~0 -0"]
}
