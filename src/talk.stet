// Handles one connection. A write gets its reply only once it's on disk.
import bitset { BitSet }
import error
import net
import tasks
import server/auth_throttle
import server/config
import server/listener { Connection, EndReason }
import server/saved_state
import server/slots
import server/store
import ./download
import ./export { Export, ExportId, PartNumber }
import ./exporting
import ./leaving
import ./manifest
import ./protocol { Request }
import ./receipts
import ./records { BodySize, RecordKey }
import ./rejection { Rejection }
import ./state { database, State, usual_batch_size }
import ./sweeping
import ./transaction
import ./turns

pub const options: listener.Options = listener.Options {
  idle_timeout: 5m,
  read_timeout: 30s,
  request_read_timeout: 5m,
  write_timeout: 5m,  // The system's buffers can hide minutes of slow reading.
  shutdown_timeout: 4s,
}

// So that one account can't take them all, or the memory for a large body on each of them.
const connections_per_account = slots.Limit { name: "connections", max_per_key: 100 }

// A record that GET sends is copied this many times between the disk and the socket.
const reply_copies = 4

// The client sent something that isn't a request.
type Malformed {}

pub fn handle_connection(edit connection: Connection, tokens: config.Tokens) {
  // A connection is only served as the account whose token it gave.
  claim before serve_account(_, served) {
    any auth_throttle.verify_token_text(_, _, _) returned :valid(verified) { verified == served }
  }

  claim before is_gone(asked) {
    any auth_throttle.verify_token_text(_, _, _) returned :valid(verified) { verified == asked }
  }

  claim never uses saved_state.Store except [serve_account, is_gone]

  connection.mark_idle()
  token = protocol.parse_sign_in(connection.read_line(protocol.max_line_size))
    else return connection.send("ERR denied\n")

  match auth_throttle.verify_token_text(connection.socket, token, tokens) {
    :valid(owner) if is_gone(owner) => connection.send("ERR gone\n")
    :valid(owner) => {
      served = slots.try_run(connections_per_account, owner, () => {
        connection.send("OK\n")
        serve_account(edit connection, owner)
      })

      if served is none { connection.send("ERR busy\n") }
    }
    :invalid => connection.send("ERR denied\n")
    :try_later => connection.send("ERR busy\n")
  }
}

fn is_gone(owner: Str) -> Bool { database.state().is_erased(owner) }

// No request names an account, so a client can only reach the one that it signed in to.
fn serve_account(edit connection: Connection, owner: Str) {
  claim before State.put(owner: named) { named == owner }
  claim before State.delete(owner: named) { named == owner }
  claim before State.current(owner: named) { named == owner }
  claim before exporting.begin(owner: named) { named == owner }
  claim before exporting.close(owner: named) { named == owner }
  claim before exporting.plan_batch(owner: named) { named == owner }
  claim before exporting.list(owner: named) { named == owner }
  claim before sweeping.drop_export(owner: named) { named == owner }
  claim before manifest.part_lines(owner: named) { named == owner }
  claim before download.start(owner: named) { named == owner }
  claim before receipts.save(owner: named) { named == owner }
  claim before receipts.pending(owner: named) { named == owner }
  claim before leaving.leave(owner: named) { named == owner }
  claim before leaving.stay(owner: named) { named == owner }
  claim before leaving.erase(owner: named) { named == owner }

  loop {
    connection.flush()      // The next request may have arrived already, and may take long.
    connection.mark_idle()  // A shutdown doesn't wait for a connection that is between requests.
    respond(edit connection, owner, read_request(edit connection)) catch e {
      match e {
        Rejection(:gone) => return connection.send("ERR gone\n")
        Malformed(_) | EndReason(:too_long) if is_gone(owner) =>
          return connection.send("ERR gone\n")
        Rejection(reason) => connection.send("ERR {reason.name}\n")
        // What follows may be a record's body, which mustn't be run as commands.
        Malformed(_) => return connection.send("ERR bad\n")
        error.Error(failure) => {
          Log.line("the store failed: {failure}")
          return connection.send("ERR down\n")
        }
        EndReason(reason) => fail reason
      }
    }
  }
}

// The listener calls this whenever a connection ends, unless handle_connection returned normally.
pub fn send_goodbye(socket: net.Conn, reason: EndReason) {
  match reason {
    :too_long => _ = Net.write(socket, "ERR bad\n")
    :full => _ = Net.write(socket, "ERR busy\n")
    :draining | :idle | :stopped(_) | :closed | :aborted => {}
  }
}

fn read_request(edit connection: Connection) -> Request {
  protocol.parse(connection.read_line(protocol.max_line_size)) else fail Malformed {}
}

// The line ending after a body catches a client that has miscounted.
fn read_body(edit connection: Connection, size: BodySize) -> List<u8> {
  body = connection.read_exact(size)
  if not connection.read_line(protocol.max_line_size).is_empty() { fail Malformed {} }
  body
}

fn respond(edit connection: Connection, owner: Str, request: Request) {
  match request {
    :put(key, size) => {
      receive_record(edit connection, owner, key, size)
      connection.send("OK\n")
    }
    :get(key) => send_record(edit connection, owner, key)
    :delete(key) => {
      transaction.run_even_if_full((state, _) => state.delete(owner, key))
      connection.send("OK\n")
    }
    :export(part_limit, prefix) => {
      id = transaction.run(
        (state, tx) => exporting.begin(edit state, owner, part_limit, tx.now, prefix)
      )
      connection.send("OK {id} {finish_planning(owner, id).snapshot.parts}\n")
    }
    :exports => {
      // A client that got no reply looks here, so wait for any change that's still being saved.
      lines = transaction.run((state, _) => exporting.list(state, owner))
      connection.send("OK {lines.size}\n")
      send_lines(edit connection, lines)
    }
    :manifest(id) => send_manifest(edit connection, owner, id)
    :fetch(id, number, offset) => send_part(edit connection, owner, id, number, offset)
    :close(id) => {
      _ = finish_planning(owner, id)
      transaction.run((state, tx) => exporting.close(edit state, owner, id, tx.now))
      supplement = finish_planning(owner, id).latest_section()
      connection.send("OK {supplement.parts}\n")
    }
    :drop(id) => {
      transaction.run_even_if_full((state, _) => sweeping.drop_export(edit state, owner, id))
      connection.send("OK\n")
    }
    :got(id, number, checksum) => {
      plan_through(owner, id, number)
      transaction.run((state, _) => receipts.save(edit state, owner, id, number, checksum))
      connection.send("OK\n")
    }
    :pending(id) => send_pending(edit connection, owner, id)
    :leave(id) => {
      _ = finish_planning(owner, id)
      transaction.run((state, tx) => leaving.leave(edit state, owner, id, tx.now))
      supplement = finish_planning(owner, id).latest_section()
      connection.send("OK {supplement.parts}\n")
    }
    :stay => {
      transaction.run_even_if_full((state, _) => leaving.stay(edit state, owner))
      connection.send("OK\n")
    }
    :erase(id) => {
      erase_account(owner, id)
      connection.send("OK\n")
    }
  }
}

fn erase_account(owner: Str, id: ExportId) {
  while not try_erase(owner, id) {}
}

// Returns false if it had to plan another batch of the export instead.
fn try_erase(owner: Str, id: ExportId) -> Bool {
  claim before leaving.erase(_, _, _, _) { saved_state.Tx.allow_when_full called }
  claim before leaving.erase(owner: named) { named == owner }

  transaction.run_even_if_full((state, _) => leaving.erase(edit state, owner, id, usual_batch_size))
}

// Each batch is a change of its own, so the account stays in use meanwhile.
fn finish_planning(owner: Str, id: ExportId) -> Export {
  claim if succeeds { result.planning is none }
  claim before State.export(owner: named) { named == owner }

  loop {
    export = database.state().export(owner, id)
    if export.planning is none { return export }
    transaction.run((state, _) => exporting.plan_batch(edit state, owner, id, usual_batch_size))
  }
}

// A part that hasn't been planned yet isn't missing.
fn plan_through(owner: Str, id: ExportId, number: PartNumber) {
  if number > database.state().export(owner, id).part_count() { _ = finish_planning(owner, id) }
}

fn receive_record(edit connection: Connection, owner: Str, key: RecordKey, size: BodySize) {
  _ = connection.peek(1)  // Or `mark_idle` would give the body's first byte the idle timeout.
  turns.run(owner, :upload, size, () => {
    connection.mark_idle()  // This restarts the request's time, so the wait doesn't count.
    body = read_body(edit connection, size)
    transaction.run((state, _) => state.put(owner, key, body))
  })
}

fn send_record(edit connection: Connection, owner: Str, key: RecordKey) {
  claim before State.body(owner: named) { named == owner }

  // Its size isn't known yet, and the record may grow while this waits for a turn.
  var room = turns.small_size
  while turns.run(owner, :download, room, () => send_if_within(edit connection, owner, key, room))
      is some(size) {
    room = size
  }
}

// Returns the record's size if it's over `room`, and otherwise sends it.
fn send_if_within(edit connection: Connection, owner: Str, key: RecordKey, room: Size) -> Size? {
  saved = database.state()  // Both reads use this one, since a write may come between them.
  version = store.read_state(copy saved, state => state.current(owner, key))
  if version.size > room { return version.size }

  reserve_memory(edit connection, reply_copies * version.size)
  body = store.read_state(saved, state => state.body(owner, version))
  connection.send(concat(["OK {body.size}\n", body, "\n"]))
  none
}

fn send_manifest(edit connection: Connection, owner: Str, id: ExportId) {
  export = finish_planning(owner, id)
  section_count = if export.supplement is none { 1 } else { 2 }
  connection.send("OK {section_count + export.part_count()}\n")

  send_lines(edit connection, [manifest.section_line("snapshot", export.snapshot)])
  send_part_lines(edit connection, owner, id, 1, export.snapshot.parts)
  if export.supplement is some(supplement) {
    send_lines(edit connection, [manifest.section_line("supplement", supplement)])
    send_part_lines(edit connection, owner, id, export.snapshot.parts + 1, export.part_count())
  }
}

fn send_part_lines(
  edit connection: Connection,
  owner: Str,
  id: ExportId,
  first: PartNumber,
  last: PartNumber,
) {
  for from in first..=last by usual_batch_size {
    through = min(from + usual_batch_size - 1, last)
    lines = read_mid_reply(state => manifest.part_lines(state, owner, id, from, through))
    send_lines(edit connection, lines)
  }
}

fn send_pending(edit connection: Connection, owner: Str, id: ExportId) {
  numbers = find_pending(owner, id)
  connection.send("OK {numbers.count()}\n")

  var lines = List<Text>()
  for number in numbers.iter() {
    lines.push("{number}")
    if lines.size == usual_batch_size { send_lines(edit connection, replace(edit lines, [])) }
  }

  send_lines(edit connection, lines)
}

// Receipts keep arriving, so every batch is read from one state. That's done before the reply
// begins, or a slow client would keep the state's files from being freed.
fn find_pending(owner: Str, id: ExportId) -> BitSet {
  var saved = database.state()
  while saved.export(owner, id).planning is not none {
    _ = finish_planning(owner, id)
    saved = database.state()
  }

  part_count = saved.export(owner, id).part_count()
  var numbers = BitSet()
  for first in 1..=part_count by usual_batch_size {
    last = min(first + usual_batch_size - 1, part_count)
    batch = store.read_state(copy saved, state => receipts.pending(state, owner, id, first, last))
    for number in batch { numbers.add(number) }
  }

  numbers
}

fn send_part(
  edit connection: Connection,
  owner: Str,
  id: ExportId,
  number: PartNumber,
  offset: Int,
) {
  plan_through(owner, id, number)
  var transfer =
    store.read_state(database.state(), state => download.start(state, owner, id, number, offset))

  connection.send("OK {transfer.remaining()}\n")
  while transfer.remaining() > 0 {
    reserve_memory(edit connection, transfer.max_piece_size())
    (piece, advanced) = read_mid_reply(state => {
      var next = copy transfer
      bytes = next.next_piece(state, usual_batch_size)
      (bytes, next)
    })

    transfer = advanced
    connection.send(piece)
  }
}

// A burst of large replies makes the listener wait for a moment, even with memory to spare, and it
// then gives up at once on a client that has closed its sending side. This gives such a client the
// 30 seconds that the others get.
fn reserve_memory(edit connection: Connection, bytes: Int) {
  deadline = Clock.monotonic() + 30s
  loop {
    return connection.reserve_memory(bytes) catch :full {
      if Clock.monotonic() >= deadline or tasks.sleep(20ms) is not :woke { fail EndReason.full }
      continue
    }
  }
}

// Once a reply has begun, the client would take an error line for data. So a failure here resets
// the connection.
fn read_mid_reply<T: Copy + Owned>(read_rows: fn(State) -> T fails Rejection) -> T {
  store.read_state(database.state(), state => read_rows(state)) catch e {
    if e is error.Error(failure) { Log.line("the store failed: {failure}") }
    fail EndReason.aborted
  }
}

fn send_lines(edit connection: Connection, lines: [Text]) {
  connection.send(lines.map(line => "{line}\n").join(""))
}
