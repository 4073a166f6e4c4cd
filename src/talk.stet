// Handles one connection: signs the client in, reads its requests, and tells it of any error.
import error
import net
import server/auth_throttle
import server/config
import server/listener { Connection, EndReason }
import server/saved_state
import server/slots
import ./commands
import ./download
import ./exporting
import ./leaving
import ./manifest
import ./protocol { Malformed, Request }
import ./receipts
import ./rejection { Rejection }
import ./state { database, State }
import ./sweeping

pub const options: listener.Options = listener.Options {
  idle_timeout: 5m,
  read_timeout: 30s,
  request_read_timeout: 5m,
  write_timeout: 5m,  // The system's buffers can hide minutes of slow reading.
  shutdown_timeout: 4s,
}

// So that one account can't take them all, or the memory for a large body on each of them.
const connections_per_account = slots.Limit { name: "connections", max_per_key: 100 }

pub fn handle_connection(edit connection: Connection, tokens: config.Tokens) {
  // A connection is only served as the account whose token it gave.
  claim before serve_account(_, served) {
    any auth_throttle.verify_token_text(_, _, _) returned :valid(verified) { verified == served }
  }

  claim before is_gone(asked) {
    any auth_throttle.verify_token_text(_, _, _) returned :valid(verified) { verified == asked }
  }

  claim never uses saved_state.Store except [serve_account, is_gone]

  connection.mark_idle()
  token = protocol.parse_sign_in(connection.read_line(protocol.max_line_size))
    else return connection.send("ERR denied\n")

  match auth_throttle.verify_token_text(connection.socket, token, tokens) {
    :valid(owner) if is_gone(owner) => connection.send("ERR gone\n")
    :valid(owner) => {
      served = slots.try_run(connections_per_account, owner, () => {
        connection.send("OK\n")
        serve_account(edit connection, owner)
      })

      if served is none { connection.send("ERR busy\n") }
    }
    :invalid => connection.send("ERR denied\n")
    :try_later => connection.send("ERR busy\n")
  }
}

fn is_gone(owner: Str) -> Bool { database.state().is_erased(owner) }

// No request names an account, so a client can only reach the one that it signed in to.
fn serve_account(edit connection: Connection, owner: Str) {
  claim before State.put(owner: named) { named == owner }
  claim before State.delete(owner: named) { named == owner }
  claim before State.current(owner: named) { named == owner }
  claim before exporting.begin(owner: named) { named == owner }
  claim before exporting.close(owner: named) { named == owner }
  claim before exporting.plan_batch(owner: named) { named == owner }
  claim before exporting.list(owner: named) { named == owner }
  claim before sweeping.drop_export(owner: named) { named == owner }
  claim before manifest.part_lines(owner: named) { named == owner }
  claim before download.start(owner: named) { named == owner }
  claim before receipts.save(owner: named) { named == owner }
  claim before receipts.pending(owner: named) { named == owner }
  claim before leaving.leave(owner: named) { named == owner }
  claim before leaving.stay(owner: named) { named == owner }
  claim before leaving.erase(owner: named) { named == owner }

  loop {
    connection.flush()      // The next request may have arrived already, and may take long.
    connection.mark_idle()  // A shutdown doesn't wait for a connection that is between requests.
    commands.respond(edit connection, owner, read_request(edit connection)) catch e {
      match e {
        Rejection(:gone) => return connection.send("ERR gone\n")
        Malformed(_) | EndReason(:too_long) if is_gone(owner) =>
          return connection.send("ERR gone\n")
        Rejection(reason) => connection.send("ERR {reason.name}\n")
        // What follows may be a record's body, which mustn't be run as commands.
        Malformed(_) => return connection.send("ERR bad\n")
        error.Error(failure) => {
          Log.line("the store failed: {failure}")
          return connection.send("ERR down\n")
        }
        EndReason(reason) => fail reason
      }
    }
  }
}

// The listener calls this whenever a connection ends, unless handle_connection returned normally.
pub fn send_goodbye(socket: net.Conn, reason: EndReason) {
  match reason {
    :too_long => _ = Net.write(socket, "ERR bad\n")
    :full => _ = Net.write(socket, "ERR busy\n")
    :draining | :idle | :stopped(_) | :closed | :aborted => {}
  }
}

fn read_request(edit connection: Connection) -> Request {
  protocol.parse(connection.read_line(protocol.max_line_size)) else fail Malformed {}
}
