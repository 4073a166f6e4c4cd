// Receipts, freezing and erasing.
import server/scenarios { count_files_containing, set_disk_fault, wait, write_bytes }
import ../helpers { checksum, entry }
import ../main { with_server }
import ./client {
  expect_closed_with, expect_replies, listing, put, records, restart_after, restore, send, sign_in,
  sign_in_again, token_of,
}
import ./samples { adds_a, adds_b, edits_a, export_a_and_b, get_ready_to_erase }

with scenarios

// Fixes a moment or a closing time, and cuts the power before any part of it is planned.
fn interrupt_planning(request: Str) {
  set_disk_fault(:slow(1s))
  expect write_bytes("ann", request, 1.5s).bytes().is_empty()
  restart_after(:power_loss)
  sign_in_again("ann")
}

test "a receipt needs a part of my own and that part's checksum, and belongs to one export" {
  with_server(() => {
    export_a_and_b()
    expect send("ann", "GOT 1 1 {adds_b}\n") == "ERR mismatch\n"
    for request in ["GOT 1 3 {edits_a}", "GOT 1 0 {adds_a}", "GOT 2 1 {adds_a}", "PENDING 2"] {
      expect send("ann", "{request}\n") == "ERR missing\n"
    }

    for _ in 0..2 { expect send("ann", "GOT 1 2 {adds_b}\n") == "OK\n" }
    expect send("ann", "GOT 1 2 {adds_a}\n") == "ERR mismatch\n"

    sign_in("anna", "anna")
    expect send("anna", "GOT 1 1 {adds_a}\nPENDING 1\n") == "ERR missing\nERR missing\n"

    restart_after(:kill)
    sign_in_again("ann")
    expect send("ann", "PENDING 1\n") == "OK 1\n1\n"
    expect send("ann", "EXPORT 1\nPENDING 2\n") == "OK 2 2\nOK 2\n1\n2\n"
  })
}

test "the supplement's parts are pending once the export is closed" {
  with_server(() => {
    export_a_and_b()
    put("ann", "a", "z")
    expect send("ann", "GOT 1 1 {adds_a}\nPENDING 1\n") == "OK\nOK 1\n2\n"
    expect send("ann", "GOT 1 3 {edits_a}\n") == "ERR missing\n"
    expect send("ann", "CLOSE 1\nPENDING 1\n") == "OK 1\nOK 2\n2\n3\n"
    expect send("ann", "GOT 1 3 {edits_a}\nPENDING 1\n") == "OK\nOK 1\n2\n"
  })
}

test "GOT and PENDING finish a plan that was interrupted" {
  (request, reply) = each(("GOT 1 3 {edits_a}\n", "OK\n"), (Text("PENDING 1\n"), "OK 3\n1\n2\n3\n"))
  with_server(() => {
    export_a_and_b()
    put("ann", "a", "z")
    interrupt_planning("CLOSE 1\n")
    expect send("ann", request) == reply
  })
}

test "a frozen account refuses writes, even after a crash, and does everything else" {
  with_server(() => {
    export_a_and_b()
    export_a_and_b("anna")
    expect_replies("ann", [("EXPORT 1000", "OK 2 1"), ("LEAVE 1", "OK 0"), ("LEAVE 1", "OK 0")])

    restart_after(:kill)
    sign_in_again("ann")
    expect_replies("ann", [
      ("PUT c 8\nDELETE a", "ERR frozen"),
      ("DELETE a", "ERR frozen"),
      ("DELETE nothing", "ERR frozen"),
      ("DROP 1", "ERR frozen"),
      ("LEAVE 2", "ERR frozen"),
      ("LEAVE 9", "ERR missing"),
      ("GET a", "OK 1\nx"),
    ])

    expect listing("ann", "EXPORTS\n") == ["1 leaving limit=1", "2 open limit=1000"]
    expect_replies("ann", [
      ("CLOSE 2", "OK 0"),
      ("ERASE 2", "ERR order"),
      ("DROP 2", "OK"),
      ("EXPORT 1", "OK 3 2"),
    ])
    expect restore("ann", 1) == records([("a", "x"), ("b", "y")])

    sign_in("neighbor", "anna")
    expect_replies("neighbor", [("DELETE a", "OK"), ("DROP 1", "OK")])
  })
}

test "a write after closing makes an export stale, even if it's undone" {
  with_server(() => {
    export_a_and_b()
    expect_replies("ann", [
      ("CLOSE 1", "OK 0"),
      ("GOT 1 1 {adds_a}", "OK"),
      ("GOT 1 2 {adds_b}", "OK"),
      ("ERASE 1", "ERR order"),
      ("PUT c 1\nw", "OK"),
      ("DELETE c", "OK"),
      ("LEAVE 1", "ERR stale"),
      ("PUT c 1\nw", "OK"),
      ("EXPORT 1", "OK 2 3"),
      ("LEAVE 2", "OK 0"),
      ("LEAVE 1", "ERR frozen"),
    ])
  })
}

test "a customer who stays keeps the closed export and its receipts" {
  with_server(() => {
    export_a_and_b()
    expect_replies("ann", [
      ("STAY", "OK"),
      ("LEAVE 1", "OK 0"),
      ("GOT 1 1 {adds_a}", "OK"),
      ("GOT 1 2 {adds_b}", "OK"),
      ("STAY", "OK"),
    ])

    expect listing("ann", "EXPORTS\n") == ["1 closed limit=1"]
    expect_replies("ann", [
      ("ERASE 1", "ERR order"),
      ("DELETE nothing", "ERR missing"),
      ("LEAVE 1", "OK 0"),
      ("PENDING 1", "OK 0"),
      ("STAY", "OK"),
      ("PUT a 1\nz", "OK"),
      ("LEAVE 1", "ERR stale"),
    ])
  })
}

test "being frozen comes ahead of a full disk" {
  with_server(() => {
    export_a_and_b()
    sign_in("anna", "anna")
    expect send("ann", "LEAVE 1\n") == "OK 0\n"
    set_disk_fault(:full)
    expect send("anna", "PUT a 0\n\n") == "ERR down\n"
    expect_replies("ann", [("PUT a 0\n", "ERR frozen"), ("DELETE a", "ERR frozen")])
  })
}

test "a customer leaves for good, and a neighbor loses nothing" {
  with_server(() => {
    export_a_and_b()
    export_a_and_b("anna")
    sign_in("earlier")
    expect_replies("ann", [
      ("PUT a 1\nz", "OK"),
      ("LEAVE 1", "OK 1"),
      ("PENDING 1", "OK 3\n1\n2\n3"),
      ("GOT 1 3 {edits_a}", "OK"),
      ("GOT 1 1 {adds_a}", "OK"),
      ("ERASE 1", "ERR pending"),
      ("GOT 1 2 {adds_b}", "OK"),
      ("PENDING 1", "OK 0"),
      ("ERASE 1", "OK"),
    ])

    expect_closed_with("ERR gone", "earlier", "GET a")
    expect_closed_with("ERR gone", "later", "AUTH {token_of("ann")}")
    restart_after(:kill)
    expect_closed_with("ERR gone", "later", "AUTH {token_of("ann")}")

    wait(2s)
    sign_in("neighbor", "anna")
    expect_replies("neighbor", [("GET a", "OK 1\nx"), ("PENDING 1", "OK 2\n1\n2")])
    expect restore("neighbor", 1) == records([("a", "x"), ("b", "y")])
  })
}

test "an empty account can leave" {
  with_server(() => {
    sign_in("ann")
    expect_replies("ann", [
      ("ERASE 1", "ERR missing"),
      ("EXPORT 1", "OK 1 0"),
      ("LEAVE 1", "OK 0"),
      ("PENDING 1", "OK 0"),
      ("ERASE 1", "OK"),
    ])

    expect_closed_with("ERR gone", "ann", "STAY")
  })
}

test "every request to an erased account gets ERR gone, and so does AUTH at the limit" {
  requests: List<Text> = [
    "PUT a 1\nx",
    "GET a",
    "GET nothing",
    "DELETE a",
    "EXPORT 1",
    "EXPORTS",
    "MANIFEST 1",
    "FETCH 1 1",
    "FETCH 2 1",
    "FETCH 9 1",
    "CLOSE 2",
    "DROP 1",
    "GOT 1 1 {adds_a}",
    "PENDING 1",
    "LEAVE 1",
    "STAY",
    "ERASE 1",
    "HELLO",
    "GET {"k".repeat(2_000)}",
  ]

  with_server(() => {
    export_a_and_b()
    expect send("ann", "EXPORT 1\n") == "OK 2 2\n"
    for at in 0..99 { sign_in("ann {at}") }
    expect send("ann 98", "PUT slow 4\nha") == ""
    get_ready_to_erase()
    expect send("ann", "ERASE 1\n") == "OK\n"

    expect_closed_with("ERR gone", "extra", "AUTH {token_of("ann")}")
    expect_closed_with("ERR gone", "ann 98", "lf")
    for at, request in requests { expect_closed_with("ERR gone", "ann {at}", request) }
  })
}

test "ERASE waits for the receipts of parts that an interrupted LEAVE didn't plan" {
  is_edited = each(false, true)
  with_server(() => {
    export_a_and_b()
    expect_replies("ann", [("GOT 1 1 {adds_a}", "OK"), ("GOT 1 2 {adds_b}", "OK")])
    if is_edited { put("ann", "a", "z") }
    interrupt_planning("LEAVE 1\n")

    if is_edited {
      expect_replies("ann", [("ERASE 1", "ERR pending"), ("GOT 1 3 {edits_a}", "OK")])
    }

    expect send("ann", "ERASE 1\n") == "OK\n"
  })
}

test "an erased account's bytes are out of the data folder in a day, even with restarts" {
  restarts = each(1, 6)
  with_server(() => {
    sign_in("ann")
    sign_in("anna", "anna")
    put("anna", "note", "neighbor's body")
    put("ann", "private-key", "older body")
    expect send("ann", "EXPORT 1\n") == "OK 1 1\n"
    put("ann", "private-key", "current body")
    receipt = checksum(entry("ADD", "private-key", "current body"))
    expect_replies("ann", [
      ("EXPORT 1", "OK 2 1"),
      ("LEAVE 2", "OK 0"),
      ("GOT 2 1 {receipt}", "OK"),
    ])
    traces = ["private-key", "older body", "current body"]
    for text in traces { expect count_files_containing(text) > 0 }

    expect send("ann", "ERASE 2\n") == "OK\n"
    for _ in 0..restarts {
      restart_after(:kill)
      wait(24h / restarts, jumps: 24 / restarts)
    }

    for text in traces { expect count_files_containing(text) == 0 }
    expect count_files_containing("neighbor's body") > 0
    expect_closed_with("ERR gone", "later", "AUTH {token_of("ann")}")
  })
}
