// Sends the replies that can be long: a record, a manifest, the pending parts, and a part.
import bitset { BitSet }
import error
import tasks
import server/listener { Connection, EndReason }
import server/store
import ./download
import ./export { ExportId, PartNumber }
import ./manifest
import ./plans
import ./receipts
import ./records { RecordKey }
import ./rejection { Rejection }
import ./state { database, State, usual_batch_size }
import ./turns

// A record that GET sends is copied this many times between the disk and the socket.
const reply_copies = 4

pub fn send_record(edit connection: Connection, owner: Str, key: RecordKey) {
  claim before State.body(owner: named) { named == owner }

  // Its size isn't known yet, and the record may grow while this waits for a turn.
  var room = turns.small_size
  loop {
    match turns.run(
      owner,
      :download,
      room,
      () => send_if_within(edit connection, owner, key, room),
    ) {
      :sent => return
      :needs_room(size) => room = size
    }
  }
}

type Attempt = sent | needs_room(Size)

fn send_if_within(edit connection: Connection, owner: Str, key: RecordKey, room: Size) -> Attempt {
  saved = database.state()  // Both reads use this one, since a write may come between them.
  version = store.read_state(copy saved, state => state.current(owner, key))
  if version.size > room { return :needs_room(version.size) }

  reserve_memory(edit connection, reply_copies * version.size)
  body = store.read_state(saved, state => state.body(owner, version))
  connection.send(concat(["OK {body.size}\n", body, "\n"]))
  :sent
}

pub fn send_manifest(edit connection: Connection, owner: Str, id: ExportId) {
  export = plans.finish(owner, id)
  section_count = if export.supplement is none { 1 } else { 2 }
  connection.send("OK {section_count + export.part_count()}\n")

  send_lines(edit connection, [manifest.section_line("snapshot", export.snapshot)])
  send_part_lines(edit connection, owner, id, 1, export.snapshot.parts)
  if export.supplement is some(supplement) {
    send_lines(edit connection, [manifest.section_line("supplement", supplement)])
    send_part_lines(edit connection, owner, id, export.snapshot.parts + 1, export.part_count())
  }
}

fn send_part_lines(
  edit connection: Connection,
  owner: Str,
  id: ExportId,
  first: PartNumber,
  last: PartNumber,
) {
  for from in first..=last by usual_batch_size {
    through = min(from + usual_batch_size - 1, last)
    lines = read_mid_reply(state => manifest.part_lines(state, owner, id, from, through))
    send_lines(edit connection, lines)
  }
}

pub fn send_pending(edit connection: Connection, owner: Str, id: ExportId) {
  numbers = find_pending(owner, id)
  connection.send("OK {numbers.count()}\n")

  var lines = List<Text>()
  for number in numbers.iter() {
    lines.push("{number}")
    if lines.size == usual_batch_size { send_lines(edit connection, replace(edit lines, [])) }
  }

  send_lines(edit connection, lines)
}

// Receipts keep arriving, so every batch is read from one state. That's done before the reply
// begins, or a slow client would keep the state's files from being freed.
fn find_pending(owner: Str, id: ExportId) -> BitSet {
  var saved = database.state()
  while saved.export(owner, id).planning is not none {
    _ = plans.finish(owner, id)
    saved = database.state()
  }

  part_count = saved.export(owner, id).part_count()
  var numbers = BitSet()
  for first in 1..=part_count by usual_batch_size {
    last = min(first + usual_batch_size - 1, part_count)
    batch = store.read_state(copy saved, state => receipts.pending(state, owner, id, first, last))
    for number in batch { numbers.add(number) }
  }

  numbers
}

pub fn send_part(
  edit connection: Connection,
  owner: Str,
  id: ExportId,
  number: PartNumber,
  offset: Int,
) {
  plans.finish_through(owner, id, number)
  var transfer =
    store.read_state(database.state(), state => download.start(state, owner, id, number, offset))

  connection.send("OK {transfer.remaining()}\n")
  while transfer.remaining() > 0 {
    reserve_memory(edit connection, transfer.max_piece_size())
    (piece, advanced) = read_mid_reply(state => {
      var next = copy transfer
      bytes = next.next_piece(state, usual_batch_size)
      (bytes, next)
    })

    transfer = advanced
    connection.send(piece)
  }
}

// A burst of large replies makes the listener wait for a moment, even with memory to spare, and it
// then gives up at once on a client that has closed its sending side. This gives such a client the
// 30 seconds that the others get.
fn reserve_memory(edit connection: Connection, bytes: Int) {
  deadline = Clock.monotonic() + 30s
  loop {
    return connection.reserve_memory(bytes) catch :full {
      if Clock.monotonic() >= deadline or tasks.sleep(20ms) is not :woke { fail EndReason.full }
      continue
    }
  }
}

// Once a reply has begun, the client would take an error line for data. So a failure here resets
// the connection.
fn read_mid_reply<T: Copy + Owned>(read_rows: fn(State) -> T fails Rejection) -> T {
  store.read_state(database.state(), state => read_rows(state)) catch e {
    if e is error.Error(failure) { Log.line("the store failed: {failure}") }
    fail EndReason.aborted
  }
}

pub fn send_lines(edit connection: Connection, lines: [Text]) {
  connection.send(lines.map(line => "{line}\n").join(""))
}
