// Clients that act at the same time, tried in many orders.
import tasks
import server/scenarios { set_disk_fault, wait }
import ../helpers { entry }
import ../main { with_server }
import ./client { framed, put, records, restore, send, send_and_listen, sign_in }
import ./samples { export_a_and_b, get_ready_to_erase, racing_moments, send_racing_writes }

with scenarios

test "an export that races with writes holds one real moment, and the supplement has the rest" {
  with_server(() => {
    for client in ["writer", "exporter"] { sign_in(client) }
    for key in ["a", "b"] { put("writer", key, "old") }
    (written, exported) = simulate(
      only: [],
      () => tasks.all(() => send_racing_writes("writer"), () => send("exporter", "EXPORT 1\n")),
    )

    expect written == "OK\nOK\nOK\n" and exported.starts_with("OK 1 ")
    expect racing_moments().has(restore("exporter", 1))
    expect send("exporter", "CLOSE 1\n").starts_with("OK ")
    expect restore("exporter", 1) == racing_moments()[3]
  })
}

test "clients that close and fetch during writes all get the same export" {
  with_server(() => {
    for client in ["writer", "first", "second"] { sign_in(client) }
    for key in ["a", "b"] { put("writer", key, "old") }
    expect send("first", "EXPORT 1\n") == "OK 1 2\n"
    if each(false, true) { set_disk_fault(:slow(1s)) }  // One sees a CLOSE that isn't synced yet.
    replies = simulate(only: [], () => tasks.map(["writer", "first", "second"], client => {
      if client == "writer" { return send_racing_writes(client) }
      send_and_listen(client, "CLOSE 1\nFETCH 1 2\nMANIFEST 1\n", 20s)
    }))

    expect replies[1] == replies[2] and replies[1].contains(framed(entry("ADD", "b", "old")))
    expect racing_moments().has(restore("first", 1))
  })
}

test "if ERASE races with STAY and a write, either it wins or they do" {
  with_server(() => {
    export_a_and_b()
    get_ready_to_erase()
    sign_in("doubter")
    if each(false, true) { set_disk_fault(:slow(1s)) }
    replies = simulate(
      only: [],
      () => tasks.all(
        () => send("ann", "ERASE 1\n"),
        () => send_and_listen("doubter", "STAY\nPUT c 1\nw\n", 10s),
      ),
    )

    if replies.0 == "OK\n" {
      expect replies.1 == "ERR gone\n"
    } else {
      expect replies == ("ERR order\n", "OK\nOK\n") and send("ann", "GET c\n") == "OK 1\nw\n"
    }
  })
}

test "a write that races with LEAVE is in the supplement just if it was confirmed" {
  with_server(() => {
    export_a_and_b()
    writers: List<Text> = ["one", "two", "three"]
    for client in writers + ["slow"] { sign_in(client) }
    expect send("slow", "PUT slow 4\nha") == ""
    delay = each(0s, 150ms)

    (replies, left) = simulate(
      only: [],
      () => tasks.all(
        () => tasks.map(writers, client => List.filled_by(3, at => {
          key = "{client}{at}"
          (key, send(client, "PUT {key} 1\nw\n"))
        })),
        () => {
          wait(delay)
          send("ann", "LEAVE 1\n")
        },
      ),
    )

    expect send("slow", "lf\n") == "ERR frozen\n"
    var account = records([("a", "x"), ("b", "y")])
    for (key, reply) in replies.flatten() {
      if reply == "OK\n" { account[key] = "w" } else { expect reply == "ERR frozen\n" }
    }

    expect left == "OK {account.size - 2}\n" and restore("ann", 1) == account
  })
}
