import ./exporting
import ./leaving
import ./helpers { erase_with, give_receipt, plan, planned_export }

fn State.get(self, owner: Str, key: RecordKey) -> List<u8> { @body(owner, @current(owner, key)) }

test "a record that's replaced or deleted leaves nothing behind" {
  var state = State.new()
  state.put("ann", "note", "first")
  state.put("ann", "note", "second")
  expect state.get("ann", "note") == "second"
  expect state.account("ann") == Account { revision: 2, records: 1, bytes: 6 }
  expect state.bodies.size() == 1

  state.delete("ann", "note")
  expect state.get("ann", "note") fails :missing
  expect state.delete("ann", "note") fails :missing
  expect state.account("ann") == Account { revision: 3, records: 0, bytes: 0 }
  expect state.bodies.size() == 0 and state.histories.size() == 0
}

test "a body reads back whole wherever its last chunk ends, and all of its chunks are removed" {
  size = each(0, chunk_size - 1, chunk_size, chunk_size + 1, 2 * chunk_size)
  body = List.filled_by(size, i => u8(i % 251))
  var state = State.new()
  state.put("ann", "photo", body)
  expect state.get("ann", "photo") == body
  state.delete("ann", "photo")
  expect state.bodies.size() == 0
}

test "an export keeps the versions of its moment, and no later ones" {
  var state = State.new()
  state.put("ann", "note", "first")
  _ = exporting.begin(edit state, "ann", 100, Moment.epoch())
  state.put("ann", "note", "second")
  state.put("ann", "note", "third")
  state.delete("ann", "note")

  expect state.get("ann", "note") fails :missing
  expect state.history_of("ann", "note").at(1) is some(kept) and state.body("ann", kept) == "first"
  expect state.bodies.size() == 1
}

test "a batch of pruning stops early if the versions are large" {
  var state = State.new()
  for key in ["a", "b", "c"] { state.put("ann", key, List.filled(4 << 20, u8(0))) }
  id = exporting.begin(edit state, "ann", 100, Moment.epoch())
  for key in ["a", "b", "c"] { state.delete("ann", key) }
  state.exports.remove(("ann", id))

  expect state.prune("ann", "a", 10) == "c"
  expect state.prune("ann", "c", 10) is none
  expect state.bodies.size() == 0
}

type Mebibytes = Int where 0 <= it <= 4
type FilmKey = a | b

// An export, with a write before each of its two moments.
data Edits { key: FilmKey, before_export: Mebibytes, before_closing: Mebibytes }
type Exports = List<Edits> where it.size <= 8
type Removal = put(FilmKey) | delete(FilmKey) | sweep

fn State.put_zeros(edit self, key: FilmKey, size: Mebibytes) {
  @put("ann", key.name, List.filled(size << 20, u8(0)))
}

fn State.remove_some(edit self, removal: Removal) {
  before = copy self
  match removal {
    :put(key) => @put_zeros(key, 0)
    :delete(key) => @delete("ann", key.name) catch :missing {}
    :sweep => if @sweeps.all().keys().first() is some((owner, id)) {
      sweeping.sweep_batch(edit self, owner, id, usual_batch_size)
    }
  }

  removed = before.bodies.all().to_list().filter(((key, _)) => not @bodies.has(key))
  expect removed.sum(((_, chunk)) => chunk.bytes.size) <= 8 << 20
}

fn state_after(exports: [Edits]) -> State {
  var state = State.new()
  for edits in exports {
    state.put_zeros(edits.key, edits.before_export)
    id = planned_export(edit state, 1)
    state.put_zeros(edits.key, edits.before_closing)
    exporting.close(edit state, "ann", id, Moment.epoch())
  }

  state
}

test "no change removes over 8 MiB of bodies, and yet all the old ones go" (
  exports: Exports,
  removals: List<Removal>,
) {
  var state = state_after(exports)
  for key in FilmKey.all { state.put_zeros(key, 0) }
  for id in 1..=exports.size { sweeping.drop_export(edit state, "ann", id) }
  for removal in removals { state.remove_some(removal) }
  while state.sweeps.size() > 0 { state.remove_some(:sweep) }
  expect state.bodies.size() == state.account("ann").records
}

test "nor does the sweep of an erased account, and every body goes" (exports: Exports) {
  if exports.is_empty() { return }
  var state = state_after(exports)
  erase_with(edit state, exports.size)
  while state.sweeps.size() > 0 { state.remove_some(:sweep) }
  expect state.bodies.size() == 0 and state.histories.size() == 0
}

test "an account at its quota of records can still edit one" {
  var state = State.new()
  state.accounts.put("ann", Account { records: 999_999 })
  state.put("ann", "last", "x")
  expect state.put("ann", "extra", "") fails :quota
  state.put("ann", "last", "edited")
  state.put("bob", "extra", "")
}

test "an account can fill its quota of bytes exactly" {
  var state = State.new()
  state.accounts.put("ann", Account { bytes: (16 << 30) - 3 })
  expect state.put("ann", "last", "four") fails :quota
  state.put("ann", "last", "one")
  state.put("ann", "last", "two")
  expect state.put("ann", "last", "four") fails :quota
  expect state.get("ann", "last") == "two"
}

// ## The rules. These tests break each one on purpose, which the commands never do.

fn is_allowed(before: State, make_edit: fn(edit State) fails Rejection) -> Bool {
  var after = copy before, tx = saved_state.fake_tx("", Moment.epoch())
  make_edit(edit after)
  saved_state.run_rules(before, after, edit tx)
  tx.broken_rule is none
}

test "a body can't be edited" {
  var before = State.new()
  before.put("ann", "note", "first")
  expect is_allowed(before, state => state.put("ann", "note", "second"))
  expect not is_allowed(before, state => state.bodies.put(("ann", 1, 0), Chunk { bytes: [] }))
}

test "a body can't be removed while an export or the account still reads it" {
  var before = State.new()
  for owner in ["ann", "bob"] { before.put(owner, "note", "first") }
  _ = exporting.begin(edit before, "ann", 100, Moment.epoch())
  before.put("ann", "note", "second")

  for written in [1, 2] {
    expect not is_allowed(before, state => state.bodies.remove(("ann", written, 0)))
  }

  // Forgetting a later version, or another account's of the same revision, is no excuse.
  owner = each("ann", "bob")
  expect is_allowed(before, state => state.delete(owner, "note"))
  expect not is_allowed(before, state => {
    state.delete(owner, "note")
    state.bodies.remove(("ann", 1, 0))
  })
}

test "a record can't be changed or added at an export's moment" {
  var before = State.new()
  before.put("ann", "note", "first")
  _ = exporting.begin(edit before, "ann", 100, Moment.epoch())
  past = before.history_of("ann", "note")

  expect is_allowed(before, state => state.delete("ann", "note"))
  expect not is_allowed(before, state => state.histories.remove(("ann", "note")))
  expect not is_allowed(before, state => state.histories.put(("ann", "other"), past))
}

test "nor can one under an export's prefix, though the others can" {
  key = each("mail/a", "photo/a")
  var before = State.new()
  before.put("ann", key, "first")
  _ = exporting.begin(edit before, "ann", 100, Moment.epoch(), "mail/")
  expect is_allowed(before, state => state.histories.remove(("ann", key))) == (key == "photo/a")
}

test "a planned part can't be changed or removed while its export is there" {
  var before = State.new()
  before.put("ann", "note", "first")
  id = exporting.begin(edit before, "ann", 100, Moment.epoch())
  exporting.plan_batch(edit before, "ann", id, 10)

  expect not is_allowed(before, state => state.parts.remove(("ann", id, 1)))
  expect not is_allowed(before, state => {
    _ = state.parts.update(("ann", id, 1), part => { part.contents.size += 1 })
  })
}

test "a receipt has to match a part, and can't be removed while its export is there" {
  var before = State.new()
  before.put("ann", "note", "first")
  id = planned_export(edit before, 100)
  right = Receipt { checksum: before.part("ann", id, 1).checksum }
  wrong = Receipt { checksum: [0; 32] }

  expect is_allowed(before, state => state.receipts.put(("ann", id, 1), right))
  expect not is_allowed(before, state => state.receipts.put(("ann", id, 1), wrong))
  expect not is_allowed(before, state => state.receipts.put(("ann", id, 2), right))
  expect not is_allowed(before, state => state.receipts.put(("ann", id + 1, 1), right))

  give_receipt(edit before, id, 1)
  expect not is_allowed(before, state => state.receipts.remove(("ann", id, 1)))
}

test "an account's counts of writes and exports can't go back" {
  var before = State.new()
  before.put("ann", "note", "first")
  _ = exporting.begin(edit before, "ann", 100, Moment.epoch())
  account = before.account("ann")

  expect not is_allowed(before, state => state.accounts.remove("ann"))
  for wrong in [Account { ..account, revision: 0 }, Account { ..account, last_export: 0 }] {
    expect not is_allowed(before, state => state.accounts.put("ann", wrong))
  }
}

type Stage = begun | planned | closing | closed

// Ann's export 1 is of revision 1, and her account is at revision 2.
fn export_at(stage: Stage) -> State {
  var state = State.new()
  state.put("ann", "note", "first")
  id = exporting.begin(edit state, "ann", 100, Moment.epoch())
  state.put("ann", "note", "second")
  if stage is not :begun { exporting.plan_batch(edit state, "ann", id, 10) }
  if stage is :closing | :closed { exporting.close(edit state, "ann", id, Moment.epoch()) }
  if stage is :closed { exporting.plan_batch(edit state, "ann", id, 10) }
  state
}

fn may_edit_export(stage: Stage, make_edit: fn(edit Export)) -> Bool {
  is_allowed(export_at(stage), state => {
    _ = state.exports.update(("ann", 1), export => make_edit(edit export))
  })
}

test "an export's moments, times, limit, prefix and counts of records can't be changed" {
  stage = each(Stage.all)
  expect not may_edit_export(stage, export => { export.part_limit += 1 })
  expect not may_edit_export(stage, export => { export.has_pinned_all = true })
  expect not may_edit_export(stage, export => { export.snapshot.to += 1 })
  expect not may_edit_export(stage, export => { export.latest_section().from += 1 })
  expect not may_edit_export(stage, export => { export.latest_section().to += 1 })
  expect not may_edit_export(stage, export => { export.latest_section().fixed_at += 1s })
  expect not may_edit_export(stage, export => { export.latest_section().records = 2 })
  expect not may_edit_export(stage, export => { export.latest_section().records = none })
  expect not may_edit_export(stage, export => { export.latest_section().prefix = "n" })
  expect may_edit_export(stage, export => { export.supplement = none })
    == (stage is :begun | :planned)
}

test "a section only gains parts, and only while it's being planned" {
  stage = each(Stage.all)
  expect may_edit_export(stage, export => { export.snapshot.parts += 1 }) == (stage is :begun)
  expect may_edit_export(stage, export => { export.latest_section().parts += 1 })
    == (stage is :begun | :closing)
  expect not may_edit_export(stage, export => { export.latest_section().parts -= 1 })
}

test "a supplement runs from a planned snapshot's moment to the present" {
  (stage, from, to) = (each(Stage.begun, :planned), each(0..=2), each(1..=3))
  supplement = Section { from, to, fixed_at: Moment.epoch(), records: 1 }
  expect may_edit_export(stage, export => { export.supplement = supplement })
    == (stage is :planned and from == 1 and to == 2)
}

test "a supplement has its snapshot's prefix" {
  supplement = Section { from: 1, to: 2, fixed_at: Moment.epoch(), prefix: "n", records: none }
  expect not may_edit_export(:planned, export => { export.supplement = supplement })
}

test "a new export is of the present, and has a new ID" {
  var before = export_at(:begun), export = before.export("ann", 1)
  before.exports.remove(("ann", 1))
  id = each(1..=3)
  export.snapshot.to = each(1..=3)
  is_saved = is_allowed(before, state => {
    _ = state.new_export_id("ann")
    state.exports.insert(("ann", id), export)
  })

  expect is_saved == (id == 2 and export.snapshot.to == 2)
}

test "an export can't be removed without a sweep" {
  before = export_at(each(Stage.all))
  expect is_allowed(before, state => sweeping.drop_export(edit state, "ann", 1))
  expect not is_allowed(before, state => state.exports.remove(("ann", 1)))
}

test "an account is only frozen at an export's closing time" {
  stage = each(Stage.all)
  var before = export_at(stage)
  expect is_allowed(before, state => state.set_standing("ann", :leaving(1)))
    == (stage is :closing | :closed)
  expect not is_allowed(before, state => state.set_standing("ann", :leaving(2)))

  before.put("ann", "note", "third")
  expect not is_allowed(before, state => state.set_standing("ann", :leaving(1)))
}

test "a frozen account can't be written to, or lose the export that it's leaving with" {
  var before = export_at(:closed)
  leaving.leave(edit before, "ann", 1, Moment.epoch())

  expect not is_allowed(before, state => {
    leaving.stay(edit state, "ann")
    state.put("ann", "note", "third")
    state.set_standing("ann", :leaving(1))
  })

  expect not is_allowed(before, state => {
    leaving.stay(edit state, "ann")
    sweeping.drop_export(edit state, "ann", 1)
    state.set_standing("ann", :leaving(1))
  })
}

test "being frozen comes ahead of a quota" {
  var state = export_at(:closed)
  state.accounts.put("ann", Account { ..state.account("ann"), records: 1_000_000 })
  expect state.put("ann", "extra", "") fails :quota
  leaving.leave(edit state, "ann", 1, Moment.epoch())
  expect state.put("ann", "extra", "") fails :frozen
}

// Ann is leaving with export 1, and has given receipts for these of its parts.
fn leaving_at(stage: Stage, numbers: [PartNumber]) -> State {
  var state = export_at(stage)
  leaving.leave(edit state, "ann", 1, Moment.epoch())
  for number in numbers { give_receipt(edit state, 1, number) }
  state
}

fn may_erase(before: State) -> Bool {
  is_allowed(before, state => {
    state.mark_erased("ann")
    sweeping.drop_export(edit state, "ann", 1)
  })
}

test "an account is only erased while it's frozen, with a whole plan and every receipt" {
  var ready = leaving_at(:closed, [1, 2])
  expect may_erase(ready)
  expect not is_allowed(ready, state => state.mark_erased("ann"))  // Its export has to go too.
  expect not may_erase(leaving_at(:closed, [each(1, 2)]))
  expect not may_erase(leaving_at(:closing, [1]))

  leaving.stay(edit ready, "ann")
  expect not may_erase(ready)
}

test "an account can't leave with an export that has a prefix, or be erased on its receipts" {
  var state = State.new()
  for key in ["mail/a", "photo/a"] { state.put("ann", key, "x") }
  id = planned_export(edit state, 100, prefix: "mail/")
  exporting.close(edit state, "ann", id, Moment.epoch())
  plan(edit state, id)
  give_receipt(edit state, id, 1)
  expect leaving.leave(edit state, "ann", id, Moment.epoch()) fails :partial
  expect leaving.erase(edit state, "ann", id, 10) fails :order

  state.set_standing("ann", :leaving(id))
  expect not may_erase(state)
}

test "an erased account can't be brought back" {
  var before = leaving_at(:closed, [1, 2])
  expect leaving.erase(edit before, "ann", 1, 10)
  expect not is_allowed(before, state => state.set_standing("ann", :active))
  expect not is_allowed(before, state => { _ = state.new_export_id("ann") })
}
