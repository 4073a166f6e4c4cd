// Crashes, bad disks and lost replies. A test that calls `simulate` runs many times, with a crash,
// a power loss, a full disk or a failed sync at each write in turn.
import server/scenarios { close, set_disk_fault, wait, write_bytes }
import ../helpers { entry }
import ../main { with_server }
import ../state { usual_batch_size }
import ./client {
  expect_replies, framed, listing, put, records, restart_after, restore, send, send_and_listen,
  send_until, sign_in, token_of,
}
import ./samples {
  adds_a, adds_b, export_a_and_b, get_ready_to_erase, racing_moments, racing_writes,
  send_racing_writes,
}

with scenarios

test "whatever fails, a confirmed write is kept, and no write reaches an export" {
  with_server(() => {
    sign_in("writer")
    for key in ["a", "b"] { put("writer", key, "old") }
    expect send("writer", "EXPORT 1\n") == "OK 1 2\n"
    confirmed = simulate(() => send_racing_writes("writer")).count("OK\n")

    sign_in("reader")
    expect restore("reader", 1) == racing_moments()[0]
    expect send("reader", "CLOSE 1\n").starts_with("OK ")
    expect racing_moments()[confirmed..].has(restore("reader", 1))
  })
}

test "whatever fails, an export that was begun can be finished" {
  with_server(() => {
    sign_in("before")
    for key in ["a", "b"] { put("before", key, "old") }
    reply = simulate(() => send("before", "EXPORT 1\n"))

    sign_in("after")
    if listing("after", "EXPORTS\n").is_empty() {
      expect not reply.starts_with("OK")
      expect send("after", "EXPORT 1\n") == "OK 1 2\n"
    }

    expect send("after", racing_writes) == "OK\nOK\nOK\n"
    expect send("after", "FETCH 1 2\n") == framed(entry("ADD", "b", "old"))
    expect restore("after", 1) == racing_moments()[0]
  })
}

test "whatever fails, a folder's export keeps its prefix, and its counts come out right" {
  with_server(() => {
    sign_in("before")
    for key in ["a", "b", "bb"] { put("before", key, "old") }
    requests = "EXPORT 1 b\nDELETE b\nCLOSE 1\n"
    reply = simulate(() => send_until("before", requests, "OK 1 2\nOK\nOK 1\n"))

    sign_in("after")
    if listing("after", "EXPORTS\n").is_empty() {
      expect not reply.starts_with("OK")
      expect send("after", "EXPORT 1 b\n") == "OK 1 2\n"
    }

    _ = send("after", "DELETE b\n")
    expect_replies("after", [("DELETE a", "OK"), ("CLOSE 1", "OK 1")])
    expect listing("after", "MANIFEST 1\n").filter(line => not line.starts_with("part "))
      == ["snapshot records=2 parts=2 prefix=b", "supplement records=1 parts=1 prefix=b"]
    expect restore("after", 1) == records([("bb", "old")])
  })
}

test "an export whose reply was lost is listed, even if it's still being saved" {
  with_server(() => {
    for client in ["before", "after"] { sign_in(client) }
    set_disk_fault(:slow(1s))
    expect write_bytes("before", "EXPORT 1\n", 0.2s).bytes().is_empty()
    close("before")
    expect listing("after", "EXPORTS\n") == ["1 open limit=1"]
  })
}

test "EXPORTS settles what became of any request about exports that got no reply" {
  request = each("EXPORT 1", "CLOSE 1", "DROP 1", "LEAVE 1")
  patience = each(0.2s, 1.2s, 2.2s)
  is_behind_a_neighbor = each(false, true)
  with_server(() => {
    for client in ["before", "after"] { sign_in(client) }
    sign_in("anna", "anna")
    expect send("before", "EXPORT 1\n") == "OK 1 0\n"

    set_disk_fault(:slow(1s))
    if is_behind_a_neighbor { _ = write_bytes("anna", "PUT a 0\n\n", 0.1s) }
    _ = write_bytes("before", "{request}\n", patience)
    close("before")
    at_once = listing("after", "EXPORTS\n")
    wait(10s)
    expect listing("after", "EXPORTS\n") == at_once
  })
}

test "whatever fails, closing can be repeated, and a sweep spares other exports" {
  with_server(() => {
    sign_in("before")
    for key in ["a", "b"] { put("before", key, "old") }
    expect send("before", "EXPORT 1\nEXPORT 1\n{racing_writes}") == "OK 1 2\nOK 2 2\nOK\nOK\nOK\n"
    simulate(() => {
      _ = send("before", "DROP 1\nCLOSE 2\n")
      wait(2s)
    })

    sign_in("after")
    expect send("after", "CLOSE 2\n") == "OK 3\n"
    expect restore("after", 2) == racing_moments()[3]
  })
}

test "whatever fails, a confirmed receipt, freeze or erasure is kept" {
  set_time_limit(120s)
  with_server(() => {
    export_a_and_b()
    export_a_and_b("anna")
    requests = "GOT 1 1 {adds_a}\nLEAVE 1\nGOT 1 2 {adds_b}\nERASE 1\n"
    confirmed = simulate(() => {
      reply = send_until("ann", requests, "OK\nOK 0\nOK\nOK\n")
      wait(2s)  // for the sweep
      reply.count("OK")
    })

    // What the account looks like after each of those requests in turn.
    stages: List<Text> = [
      "OK\nOK 2\n1\n2\nERR missing\n",
      "OK\nOK 1\n2\nERR missing\n",
      "OK\nOK 1\n2\nERR frozen\n",
      "OK\nOK 0\nERR frozen\n",
      "ERR gone\n",
    ]

    probe = "AUTH {token_of("ann")}\nPENDING 1\nDELETE nothing\n"
    seen = send_and_listen("after", probe, 10s)
    expect stages[confirmed..].has(seen)
    if seen != "ERR gone\n" {
      expect restore("after", 1) == records([("a", "x"), ("b", "y")])
    }

    sign_in("neighbor", "anna")
    expect restore("neighbor", 1) == records([("a", "x"), ("b", "y")])
  })
}

test "nobody is told OK, frozen or gone on the strength of a change that isn't on disk yet" {
  receipt = "GOT 1 1 {adds_a}"
  (request, question, answer) = each(
    ("LEAVE 1", "LEAVE 1", "OK 0\n"),
    ("LEAVE 1", "DELETE nothing", "ERR frozen\n"),
    (receipt[..], receipt[..], "OK\n"),
    ("STAY", "STAY", "OK\n"),
    ("ERASE 1", "ERASE 1", "ERR gone\n"),
  )

  with_server(() => {
    export_a_and_b()
    if request is "STAY" | "ERASE 1" { get_ready_to_erase() }
    sign_in("other")
    set_disk_fault(:slow(1s))
    expect write_bytes("ann", "{request}\n", 0.2s).bytes().is_empty()
    expect write_bytes("other", "{question}\n", 0.5s).bytes().is_empty()
    expect send("other", "") == answer
  })
}

test "whatever fails, a confirmed STAY is kept" {
  with_server(() => {
    export_a_and_b()
    get_ready_to_erase()
    reply = simulate(() => send("ann", "STAY\n"))

    sign_in("after")
    deleted = send("after", "DELETE a\n")
    expect deleted == "OK\n" or (deleted == "ERR frozen\n" and reply != "OK\n")
    expect send("after", "PENDING 1\n") == "OK 0\n"
  })
}

test "planning goes on from the middle of a part after a power failure" {
  set_time_limit(120s)
  with_server(() => {
    account =
      Map.of(List.filled_by(usual_batch_size + 1, i => i), i => (i.zero_pad(4), Text("old")))
    sign_in("before")
    for key, body in account { put("before", key, body) }

    // One sync fixes the moment and another saves each batch, so one of these falls between
    // batches.
    set_disk_fault(:slow(1s))
    expect write_bytes("before", "EXPORT 50000\n", 0s).bytes().is_empty()
    wait(each(1.5s, 2.5s))
    restart_after(:power_loss)

    sign_in("after")
    expect send("after", "DELETE 0999\nDELETE 1000\n") == "OK\nOK\n"
    expect restore("after", 1) == account
  })
}

test "parts can still be fetched while the disk is full" {
  with_server(() => {
    for client in ["writer", "reader"] { sign_in(client) }
    for key in ["a", "b"] { put("writer", key, "old") }
    expect send("writer", "EXPORT 1\n") == "OK 1 2\n"

    set_disk_fault(:full)
    expect send("writer", racing_writes) == "ERR down\n"
    expect restore("reader", 1) == racing_moments()[0]
    expect send("reader", "GET a\n") == "OK 3\nold\n"
    expect listing("reader", "EXPORTS\n") == ["1 open limit=1"]
  })
}
