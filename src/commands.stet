// Carries out each request and answers it. A write gets its reply only once it's on disk.
import server/listener { Connection }
import server/saved_state
import ./export { ExportId, PartNumber }
import ./exporting
import ./leaving
import ./plans
import ./protocol { Malformed, Request }
import ./receipts
import ./records { BodySize, RecordKey }
import ./replies
import ./state { usual_batch_size }
import ./sweeping
import ./transaction
import ./turns

pub fn respond(edit connection: Connection, owner: Str, request: Request) {
  match request {
    :put(key, size) => {
      receive_record(edit connection, owner, key, size)
      connection.send("OK\n")
    }
    :get(key) => replies.send_record(edit connection, owner, key)
    :delete(key) => {
      transaction.run_even_if_full((state, _) => state.delete(owner, key))
      connection.send("OK\n")
    }
    :export(part_limit, prefix) => {
      id = transaction.run(
        (state, tx) => exporting.begin(edit state, owner, part_limit, tx.now, prefix)
      )
      connection.send("OK {id} {plans.finish(owner, id).snapshot.parts}\n")
    }
    :exports => {
      // A client that got no reply looks here, so wait for any change that's still being saved.
      lines = transaction.run((state, _) => exporting.list(state, owner))
      connection.send("OK {lines.size}\n")
      replies.send_lines(edit connection, lines)
    }
    :manifest(id) => replies.send_manifest(edit connection, owner, id)
    :fetch(id, number, offset) => replies.send_part(edit connection, owner, id, number, offset)
    :close(id) => {
      _ = plans.finish(owner, id)
      transaction.run((state, tx) => exporting.close(edit state, owner, id, tx.now))
      supplement = plans.finish(owner, id).latest_section()
      connection.send("OK {supplement.parts}\n")
    }
    :drop(id) => {
      transaction.run_even_if_full((state, _) => sweeping.drop_export(edit state, owner, id))
      connection.send("OK\n")
    }
    :got(id, number, checksum) => {
      plans.finish_through(owner, id, number)
      transaction.run((state, _) => receipts.save(edit state, owner, id, number, checksum))
      connection.send("OK\n")
    }
    :pending(id) => replies.send_pending(edit connection, owner, id)
    :leave(id) => {
      _ = plans.finish(owner, id)
      transaction.run((state, tx) => leaving.leave(edit state, owner, id, tx.now))
      supplement = plans.finish(owner, id).latest_section()
      connection.send("OK {supplement.parts}\n")
    }
    :stay => {
      transaction.run_even_if_full((state, _) => leaving.stay(edit state, owner))
      connection.send("OK\n")
    }
    :erase(id) => {
      erase_account(owner, id)
      connection.send("OK\n")
    }
  }
}

fn receive_record(edit connection: Connection, owner: Str, key: RecordKey, size: BodySize) {
  _ = connection.peek(1)  // Or `mark_idle` would give the body's first byte the idle timeout.
  turns.run(owner, :upload, size, () => {
    connection.mark_idle()  // This restarts the request's time, so the wait doesn't count.
    body = read_body(edit connection, size)
    transaction.run((state, _) => state.put(owner, key, body))
  })
}

// The line ending after a body catches a client that has miscounted.
fn read_body(edit connection: Connection, size: BodySize) -> List<u8> {
  body = connection.read_exact(size)
  if not connection.read_line(protocol.max_line_size).is_empty() { fail Malformed {} }
  body
}

fn erase_account(owner: Str, id: ExportId) {
  while not try_erase(owner, id) {}
}

// Returns false if it had to plan another batch of the export instead.
fn try_erase(owner: Str, id: ExportId) -> Bool {
  claim before leaving.erase(_, _, _, _) { saved_state.Tx.allow_when_full called }
  claim before leaving.erase(owner: named) { named == owner }

  transaction.run_even_if_full((state, _) => leaving.erase(edit state, owner, id, usual_batch_size))
}
