import ./export { Export }
import ./exporting
import ./helpers { entry, erase_with, fetch, give_receipt, planned_export, sweep_all }

test "a sweep removes what only the dropped export needed" {
  var state = State.new()
  for key in ["a", "b", "c", "d", "e"] { state.put("ann", key, "first") }
  dropped = planned_export(edit state, 1)
  state.put("ann", "a", "second")
  for key in ["c", "d", "e"] { state.delete("ann", key) }
  kept = planned_export(edit state, 1_000)
  state.delete("ann", "a")
  state.put("ann", "b", "third")
  expect state.bodies.size() == 7

  drop_export(edit state, "ann", dropped)
  expect fetch(state, dropped, 1) fails :missing
  expect drop_export(edit state, "ann", dropped) fails :missing
  sweep_all(edit state)
  expect fetch(state, kept, 1) == entry("ADD", "a", "second") + entry("ADD", "b", "first")
  expect (state.bodies.size(), state.histories.size(), state.parts.size()) == (3, 2, 1)

  drop_export(edit state, "ann", kept)
  sweep_all(edit state)
  expect (state.bodies.size(), state.histories.size(), state.parts.size()) == (1, 1, 0)
}

test "a dropped export keeps its place in the quota until it's swept, and its ID for good" {
  var state = State.new()
  for _ in 0..8 { _ = planned_export(edit state, 100) }
  drop_export(edit state, "ann", 8)
  expect exporting.begin(edit state, "ann", 100, Moment.epoch()) fails :busy
  sweep_all(edit state)
  expect planned_export(edit state, 100) == 9
}

test "a sweep removes the dropped export's receipts, and no others" {
  var state = State.new()
  for key in ["a", "b", "c", "d", "e"] { state.put("ann", key, "first") }
  (dropped, kept) = (planned_export(edit state, 1), planned_export(edit state, 1))
  for number in 1..=5 { give_receipt(edit state, dropped, number) }
  give_receipt(edit state, kept, 2)

  drop_export(edit state, "ann", dropped)
  expect give_receipt(edit state, dropped, 1) fails :missing
  sweep_all(edit state)
  expect state.receipts.all().keys() == [("ann", kept, 2)]
}

test "the sweeps of an erased account leave none of its rows, even with an older sweep under way" {
  var state = State.new()
  for key in ["!", "a", "b", "c", "~"] {
    for owner in ["an", "ann", "anna"] { state.put(owner, key, "first") }
  }

  (dropped, other) = (planned_export(edit state, 1), planned_export(edit state, 1))
  for id in [dropped, other] { give_receipt(edit state, id, 5) }
  state.put("ann", "a", "second")
  state.delete("ann", "b")
  drop_export(edit state, "ann", dropped)
  for _ in 0..each(0..=2) { sweep_batch(edit state, "ann", dropped, 2) }

  last = planned_export(edit state, 1_000)
  erase_with(edit state, last)
  sweep_all(edit state)
  expect (state.exports.size(), state.parts.size(), state.receipts.size()) == (0, 0, 0)
  expect (state.histories.size(), state.bodies.size()) == (10, 10)
  for owner in ["an", "anna"] {
    expect (state.histories.count_under(owner), state.bodies.count_under(owner)) == (5, 5)
  }
}

type Count = Int where 0 <= it <= 12

// Exports the folder m/, rewrites the whole account and drops the export. Returns how many batches
// its sweep takes.
fn batches_to_sweep_folder(before: Count, inside: Count, after: Count) -> Int {
  var state = State.new(), keys = List<Text>(), batches = 0
  for (folder, count) in [("m.", before), ("m/", inside), ("m0", after)] {
    for at in 0..count { keys.push("{folder}{at}") }
  }

  for key in keys { state.put("ann", key, "first") }
  id = planned_export(edit state, 150, prefix: "m/")
  for key in keys { state.put("ann", key, "second") }
  drop_export(edit state, "ann", id)
  while state.sweeps.size() > 0 {
    sweep_batch(edit state, "ann", id, 2)
    batches += 1
  }

  expect state.bodies.size() == keys.size
  batches
}

test "a folder's sweep takes no longer for the rest of the account" (
  before: Count,
  inside: Count,
  after: Count,
) {
  expect batches_to_sweep_folder(before, inside, after) == batches_to_sweep_folder(0, inside, 0)
}

test "dropping a folder's export or the whole account's leaves the other as it was" {
  (dropped, kept) = each((1, 2), (2, 1))
  var state = State.new()
  state.put("ann", "mail/a", "x")
  state.put("ann", "photo/a", "p")
  expect (planned_export(edit state, 1_000, "mail/"), planned_export(edit state, 1_000)) == (1, 2)
  for key in ["mail/a", "photo/a"] { state.put("ann", key, "z") }

  drop_export(edit state, "ann", dropped)
  sweep_all(edit state)
  photo = if kept == 2 { entry("ADD", "photo/a", "p") } else { "" }
  expect fetch(state, kept, 1) == entry("ADD", "mail/a", "x") + photo

  drop_export(edit state, "ann", kept)
  sweep_all(edit state)
  expect state.bodies.size() == 2
}

test "what an earlier build's export kept outside its prefix is freed, even if it's closed first" {
  var state = State.new()
  for key in ["a", "mail/a", "photo/a"] { state.put("ann", key, "x") }
  id = planned_export(edit state, 1_000, "mail/")
  Export { part_limit, snapshot, planning, .. } = copy state.export("ann", id)

  // It kept what an export with no prefix does, and its row had only these fields.
  _ = state.exports.update(("ann", id), export => { export.snapshot.prefix = none })
  for key in ["a", "mail/a", "photo/a"] { state.put("ann", key, "z") }
  state.exports.put(("ann", id), Export { part_limit, snapshot, planning })
  expect state.bodies.size() == 6

  if each(false, true) { exporting.close(edit state, "ann", id, Moment.epoch()) }
  drop_export(edit state, "ann", id)
  sweep_all(edit state)
  expect state.bodies.size() == 3
}
