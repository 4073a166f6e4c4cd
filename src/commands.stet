// Carries out each request and answers it. A write gets its reply only once it's on disk.
import server/listener { Connection }
import server/saved_state { Edit }
import ./export { ExportId, PartNumber }
import ./exporting
import ./leaving
import ./planner { PartLimit }
import ./plans
import ./protocol { Malformed, Request }
import ./receipts
import ./records { BodySize, Checksum, KeyPrefix, RecordKey }
import ./rejection { Rejection }
import ./replies
import ./state { State, usual_batch_size }
import ./sweeping
import ./transaction
import ./turns

pub fn respond(edit connection: Connection, owner: Str, request: Request) {
  match request {
    :put(key, size) => put(edit connection, owner, key, size)
    :get(key) => replies.send_record(edit connection, owner, key)
    :delete(key) => delete(edit connection, owner, key)
    :export(part_limit, prefix) => begin_export(edit connection, owner, part_limit, prefix)
    :exports => list_exports(edit connection, owner)
    :manifest(id) => replies.send_manifest(edit connection, owner, id)
    :fetch(id, number, offset) => replies.send_part(edit connection, owner, id, number, offset)
    :close(id) => close(edit connection, owner, id)
    :drop(id) => drop_export(edit connection, owner, id)
    :got(id, number, checksum) => save_receipt(edit connection, owner, id, number, checksum)
    :pending(id) => replies.send_pending(edit connection, owner, id)
    :leave(id) => leave(edit connection, owner, id)
    :stay => stay(edit connection, owner)
    :erase(id) => erase(edit connection, owner, id)
  }
}

// ## Records

fn put(edit connection: Connection, owner: Str, key: RecordKey, size: BodySize) {
  _ = connection.peek(1)  // Or `mark_idle` would give the body's first byte the idle timeout.
  turns.run(owner, :upload, size, () => {
    connection.mark_idle()  // This restarts the request's time, so the wait doesn't count.
    body = read_body(edit connection, size)
    transaction.run((state, _) => state.put(owner, key, body))
  })

  connection.send("OK\n")
}

// The line ending after a body catches a client that has miscounted.
fn read_body(edit connection: Connection, size: BodySize) -> List<u8> {
  body = connection.read_exact(size)
  if not connection.read_line(protocol.max_line_size).is_empty() { fail Malformed {} }
  body
}

fn delete(edit connection: Connection, owner: Str, key: RecordKey) {
  transaction.run_even_if_full((state, _) => state.delete(owner, key))
  connection.send("OK\n")
}

// ## Exports

fn begin_export(
  edit connection: Connection,
  owner: Str,
  part_limit: PartLimit,
  prefix: KeyPrefix?,
) {
  id = transaction.run(
    (state, tx) => exporting.begin(edit state, owner, part_limit, tx.now, prefix)
  )
  connection.send("OK {id} {plans.finish(owner, id).snapshot.parts}\n")
}

fn list_exports(edit connection: Connection, owner: Str) {
  // A client that got no reply looks here, so wait for any change that's still being saved.
  lines = transaction.run((state, _) => exporting.list(state, owner))
  connection.send("OK {lines.size}\n")
  replies.send_lines(edit connection, lines)
}

fn close(edit connection: Connection, owner: Str, id: ExportId) {
  add_supplement(
    edit connection,
    owner,
    id,
    (state, tx) => exporting.close(edit state, owner, id, tx.now),
  )
}

// Makes a change that closes the export, and replies with the supplement's count of parts.
inline fn add_supplement(
  edit connection: Connection,
  owner: Str,
  id: ExportId,
  closing: Edit<State, (), Rejection>,
) {
  _ = plans.finish(owner, id)  // The snapshot has to be planned first.
  transaction.run(closing)
  supplement = plans.finish(owner, id).latest_section()
  connection.send("OK {supplement.parts}\n")
}

fn drop_export(edit connection: Connection, owner: Str, id: ExportId) {
  transaction.run_even_if_full((state, _) => sweeping.drop_export(edit state, owner, id))
  connection.send("OK\n")
}

// ## Leaving

fn save_receipt(
  edit connection: Connection,
  owner: Str,
  id: ExportId,
  number: PartNumber,
  checksum: Checksum,
) {
  plans.finish_through(owner, id, number)
  transaction.run((state, _) => receipts.save(edit state, owner, id, number, checksum))
  connection.send("OK\n")
}

fn leave(edit connection: Connection, owner: Str, id: ExportId) {
  add_supplement(
    edit connection,
    owner,
    id,
    (state, tx) => leaving.leave(edit state, owner, id, tx.now),
  )
}

fn stay(edit connection: Connection, owner: Str) {
  transaction.run_even_if_full((state, _) => leaving.stay(edit state, owner))
  connection.send("OK\n")
}

fn erase(edit connection: Connection, owner: Str, id: ExportId) {
  while not try_erase(owner, id) {}
  connection.send("OK\n")
}

// Returns false if it had to plan another batch of the export instead.
fn try_erase(owner: Str, id: ExportId) -> Bool {
  claim before leaving.erase(_, _, _, _) { saved_state.Tx.allow_when_full called }
  claim before leaving.erase(owner: named) { named == owner }

  transaction.run_even_if_full((state, _) => leaving.erase(edit state, owner, id, usual_batch_size))
}
