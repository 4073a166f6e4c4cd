// Compares the store with a model that simply copies the whole account at each moment. Planning and
// sweeping advance a batch at a time among the writes, as they do when several clients are at work.
import sim
import server/saved_state
import ./exporting
import ./helpers { apply, checksum, fetch, give_receipt, plan, sweep_all }
import ./leaving
import ./manifest
import ./receipts
import ./records { KeyPrefix }
import ./rejection { Rejection }
import ./state { State }
import ./sweeping

type Records = Map<Text, Text>

data ModelExport {
  id: Int,
  limit: Int,
  prefix: KeyPrefix?,
  at_moment: Records,
  at_closing: Records? = none,
  fetched: List<Text> = [],          // What each part was the first time.
  received: Map<Int, Text> = Map(),  // The parts that the customer has given receipts for.
  is_stale: Bool = false,
  versions: Set<Int> = Set(),  // The steps that wrote the bodies in its two copies.
}

type World {
  state: State,
  records: Records = Map(),
  written_at: Map<Text, Int> = Map(),  // The step that last wrote each key.
  exports: List<ModelExport> = [],
  leaving_with: Int? = none,
}

const keys: List<Text> = ["!", "a", "ab", "b", "c", "~"]
const prefixes: List<KeyPrefix> = ["!", "a", "aa", "ab", "b", "~"]

fn under(prefix: KeyPrefix?, account: Records) -> Records {
  wanted = prefix else return account
  var matching = copy account
  matching.retain((key, _) => key.first_bytes(wanted.size) == wanted)
  matching
}

fn World.take_random_step(edit self, step: Int) {
  key = keys[Sim.below(keys.size)]
  match Sim.below(16) {
    0..=5 if @leaving_with is not none => {
      expect @state.put("ann", key, "refused") fails :frozen
      expect @state.delete("ann", key) fails :frozen
    }
    0..=3 => {
      body = "{step}\n".repeat(Sim.below(4) * 15)
      @state.put("ann", key, body)
      @records[key] = body
      @written_at[key] = step
      @note_write()
    }
    4 | 5 => if @records.swap_remove(key) is not none {
      @state.delete("ann", key)
      @note_write()
    } else {
      expect @state.delete("ann", key) fails :missing
    }
    6 => @state.put(["an", "anna"][Sim.below(2)], key, "someone else's")
    7 => if @exports.size + @state.sweeps.size() < 8 {
      @begin_export(if Sim.below(3) == 0 { prefixes[Sim.below(prefixes.size)] } else { none })
    }
    8 => for (owner, id) in @state.sweeps.all().keys() {
      sweeping.sweep_batch(edit @state, owner, id, 2)
    }
    9 => @stay()
    10..=12 => if not @exports.is_empty() { @advance_export(Sim.below(@exports.size)) }
    else => if not @exports.is_empty() { @advance_leaving(Sim.below(@exports.size)) }
  }
}

fn World.note_write(edit self) {
  for edit export in @exports { export.is_stale = export.at_closing is not none }
}

fn World.versions_under(self, prefix: KeyPrefix?) -> Set<Int> {
  Set.of(under(prefix, @records).keys().map(key => @written_at[key]))
}

fn World.note_closing(edit self, index: Int) {
  versions = @versions_under(@exports[index].prefix)
  edit export = @exports[index]
  if export.at_closing is not none { return }
  export.at_closing = under(export.prefix, @records)
  export.versions.add_all(versions)
}

fn World.begin_export(edit self, prefix: KeyPrefix?) {
  limit = [1, 75, 160, 300, 10_000][Sim.below(5)]
  id = exporting.begin(edit @state, "ann", limit, Moment.epoch(), prefix)
  versions = @versions_under(prefix)
  @exports.push(ModelExport { id, limit, prefix, at_moment: under(prefix, @records), versions })
}

fn World.advance_export(edit self, index: Int) {
  id = @exports[index].id
  match Sim.below(6) {
    0 if @leaving_with == id => expect sweeping.drop_export(edit @state, "ann", id) fails :frozen
    0 => {
      sweeping.drop_export(edit @state, "ann", id)
      _ = @exports.remove(index)
    }
    1 => @close(index)
    else => exporting.plan_batch(edit @state, "ann", id, 1 + Sim.below(4))
  }
}

fn World.close(edit self, index: Int) {
  edit export = @exports[index]
  plan(edit @state, export.id)
  exporting.close(edit @state, "ann", export.id, Moment.epoch())
  @note_closing(index)
}

fn World.advance_leaving(edit self, index: Int) {
  id = @exports[index].id
  part_count = @state.export("ann", id).part_count()
  match Sim.below(5) {
    0 => @leave(index)
    // It's tried on a copy, so that the run goes on.
    1 => {
      var fork = copy self
      _ = fork.erase(index)
    }
    else => if part_count > 0 { @receive(index, 1 + Sim.below(part_count)) }
  }
}

fn World.receive(edit self, index: Int, number: Int) {
  edit export = @exports[index]
  expect receipts.save(edit @state, "ann", export.id, number, [0; 32]) fails :mismatch
  export.received[number] = fetch(@state, export.id, number)
  give_receipt(edit @state, export.id, number)
}

fn World.leave(edit self, index: Int) {
  edit export = @exports[index]
  plan(edit @state, export.id)
  if @leaving_with is some(other) and other != export.id {
    expect leaving.leave(edit @state, "ann", export.id, Moment.epoch()) fails :frozen
  } else if export.is_stale {
    expect leaving.leave(edit @state, "ann", export.id, Moment.epoch()) fails :stale
  } else if export.prefix is not none {
    expect leaving.leave(edit @state, "ann", export.id, Moment.epoch()) fails :partial
  } else {
    leaving.leave(edit @state, "ann", export.id, Moment.epoch())
    @leaving_with = export.id
    @note_closing(index)
  }
}

fn World.stay(edit self) {
  leaving.stay(edit @state, "ann")
  @leaving_with = none
}

// Returns whether the account was erased.
fn World.erase(edit self, index: Int) -> Bool {
  export = copy @exports[index]
  if @leaving_with != export.id {
    expect leaving.erase(edit @state, "ann", export.id, 2) fails :order
    return false
  }

  while not (leaving.erase(edit @state, "ann", export.id, 2) catch :pending {
    expect export.received.size < @state.export("ann", export.id).part_count()
    return false
  }) {}

  // What the customer holds is all that they had.
  var copied = Records()
  for number in export.received.keys().sorted() { _ = apply(edit copied, export.received[number]) }
  expect copied == @records
  true
}

// Fetches every part that has been planned, and checks it against the rules in NOTES.md.
fn ModelExport.check(edit self, state: State) {
  saved = state.export("ann", @id)
  var copied = Records()
  for number in 1..=saved.part_count() {
    part = fetch(state, @id, number)
    if number > @fetched.size { @fetched.push(part) }
    expect part == @fetched[number - 1]
    offset = Sim.below(part.size + 1)
    expect fetch(state, @id, number, offset) == part[offset..]

    entry_count = apply(edit copied, part)
    expect entry_count == 1 or (entry_count > 1 and part.size <= @limit)
    expect manifest.part_lines(state, "ann", @id, number, number) == [manifest_line(number, part)]
    if number <= saved.snapshot.parts { expect count(part, "ADD") == entry_count }
    if number == saved.snapshot.parts and saved.supplement is not none {
      expect copied == @at_moment
    }
  }

  numbers = List.filled_by(saved.part_count(), at => at + 1)
  expect receipts.pending(state, "ann", @id, 1, numbers.size)
    == numbers.filter(number => not @received.has(number))

  // The records under a prefix are only counted once their section is planned.
  is_counted = @prefix is none or saved.planning is none
  if is_counted or @at_closing is not none { expect saved.snapshot.records == @at_moment.size }
  if is_counted { expect saved.supplement?.records == @at_closing?.size }
  if saved.planning is none { expect copied == (@at_closing else @at_moment) }
}

fn count(part: Str, verb: Str) -> Int { part.lines().count(line => line.starts_with("{verb} ")) }

fn manifest_line(number: Int, part: Str) -> Text {
  counts = "added={count(part, "ADD")} edited={count(part, "EDIT")} deleted={count(part, "DELETE")}"
  "part {number} bytes={part.size} {counts} checksum={checksum(part)}"
}

fn World.check(edit self) {
  account = @state.account("ann")
  expect account.records == @records.size
  expect account.bytes == @records.values().sum(body => body.size)
  for edit export in @exports { export.check(@state) }

  // Once the sweeps are done, a body is only kept if the account or an export's copy has it.
  var swept = copy @state, needed = @versions_under(none)
  sweep_all(edit swept)
  for export in @exports { needed.add_all(export.versions) }
  expect swept.bodies.count_under("ann") == needed.size
}

test "every export agrees with plain copies of the account, whatever happens around it" {
  simulate(() => {
    var world = World { state: State.new() }
    for step in 0..110 {
      world.take_random_step(step)
      world.check()
    }

    for index in 0..world.exports.size {
      world.close(index)
      plan(edit world.state, world.exports[index].id)
    }

    world.check()

    // Once every export is dropped and swept, only the current records are left.
    world.stay()
    for export in world.exports { sweeping.drop_export(edit world.state, "ann", export.id) }
    sweep_all(edit world.state)
    expect world.state.bodies.count_under("ann") == world.records.size
    expect world.state.histories.count_under("ann") == world.records.size
    expect world.state.parts.size() == 0 and world.state.receipts.size() == 0
    for key, body in world.records {
      expect world.state.body("ann", world.state.current("ann", key)) == body
    }
  })
}

// A rule that refused too much would stall a sweep, with no client there to see it.
test "the rules allow every step" {
  simulate(() => {
    var world = World { state: State.new() }
    for step in 0..110 {
      world.expect_allowed(it => it.take_random_step(step))

      // The server never plans and closes in one change, so don't leave that to the next step.
      for id in world.exports.map(export => export.id) {
        while world.state.export("ann", id).planning is not none {
          world.expect_allowed(it => exporting.plan_batch(edit it.state, "ann", id, 2))
        }
      }
    }
  })
}

test "an account can always leave, and only its own rows go" {
  simulate(() => {
    var world = World { state: State.new() }
    for step in 0..Sim.below(110) { world.take_random_step(step) }
    index = world.get_ready_to_erase()
    neighbors = world.neighbors_records()

    world.expect_allowed(it => { expect it.erase(index) })
    while not world.state.sweeps.all().keys().is_empty() {
      sweeps = world.state.sweeps.all().keys()
      (owner, id) = sweeps[Sim.below(sweeps.size)]
      world.expect_allowed(it => sweeping.sweep_batch(edit it.state, owner, id, 2))
      for key in keys { expect world.state.current("ann", key) fails :gone }
    }

    expect world.neighbors_records() == neighbors
    expect world.state.histories.size() == neighbors.size
    expect world.state.bodies.size() == neighbors.size
    expect world.state.exports.size() + world.state.parts.size() + world.state.receipts.size() == 0
  })
}

fn ModelExport.suits_leaving(self) -> Bool { not @is_stale and @prefix is none }

// Returns the index of the export to erase with.
fn World.get_ready_to_erase(edit self) -> Int {
  @stay()
  if not @exports.any(export => export.suits_leaving()) {
    if @exports.pop() is some(unfit) { sweeping.drop_export(edit @state, "ann", unfit.id) }
    if @exports.size + @state.sweeps.size() >= 8 { sweep_all(edit @state) }
    @begin_export(none)
  }

  index = @exports.find_where(export => export.suits_leaving()) else panic("one was just begun")
  id = @exports[index].id
  @leave(index)
  plan(edit @state, id)
  for number in 1..=@state.export("ann", id).part_count() { @receive(index, number) }
  index
}

fn World.neighbors_records(self) -> List<(Text, Text, List<u8>)> {
  @state.histories.all()
    .keys()
    .filter(((owner, _)) => owner != "ann")
    .map(((owner, key)) => { (owner, key, @state.body(owner, @state.current(owner, key))) })
}

fn World.expect_allowed(edit self, make_change: fn(edit World) fails Rejection) {
  before = copy @state
  make_change(edit self)
  var tx = saved_state.fake_tx("", Moment.epoch())
  saved_state.run_rules(before, @state, edit tx)
  expect tx.broken_rule is none
}
