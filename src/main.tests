// These tests run the real main on a simulated network, disk and clock.
import tasks
import server/scenarios {
  checkpoint, close, count_files_containing, kill, move_clock, power_loss, send_sigterm,
  set_disk_fault, start, write_bytes, write_bytes_until, wait,
}
import ./helpers { checksum, entry }
import ./scenes/client {
  expect_closed_with, restart_after, send_and_listen, send_until, sign_in_again, expect_replies,
  framed, listing, put, records, restore, send, sign_in, token_of,
}
import ./scenes/samples { adds_a, adds_b, edits_a, export_a_and_b, get_ready_to_erase }
import ./state { usual_batch_size }

with scenarios

fn with_server(scenario: fn()) {
  tokens = ["an", "ann", "anna"].map(owner => "{owner}:{token_of(owner)}").join(",")
  scenarios.run(main, settings: ["--listen", "127.0.0.1:8090", "TOKENS={tokens}"], scenario)
}

test "a record reads back as it was last written, even after a power failure" {
  with_server(() => {
    sign_in("before")
    put("before", "note", "first")
    put("before", "note", "two\nlines")
    put("before", "empty", "")
    put("before", "other", "gone")
    expect send("before", "DELETE other\nDELETE other\n") == "OK\nERR missing\n"

    restart_after(:power_loss)
    sign_in("after")
    expect send("after", "GET note\nGET empty\nGET other\n")
      == "OK 9\ntwo\nlines\nOK 0\n\nERR missing\n"
  })
}

test "nothing is run without a valid token" {
  with_server(() => {
    for first_line in ["GET note", "AUTH", "AUTH ", "AUTH ann", "AUTH {token_of("bob")}"] {
      expect_closed_with("ERR denied", "stranger", "{first_line}\nGET note")
    }
  })
}

test "each account has its own records" {
  with_server(() => {
    sign_in("ann", "ann")
    sign_in("anna", "anna")
    put("ann", "note", "mine")
    expect send("anna", "GET note\nDELETE note\n") == "ERR missing\nERR missing\n"
    put("anna", "note", "hers")
    expect send("ann", "GET note\n") == "OK 4\nmine\n"
  })
}

test "an account can have 100 connections, and gets one back however it ends" {
  with_server(() => {
    for at in 0..100 { sign_in("ann {at}") }
    expect_closed_with("ERR busy", "extra", "AUTH {token_of("ann")}\nPUT note 1\nx")
    sign_in("anna", "anna")

    close("ann 0")
    expect send("ann 1", "HELLO\n") == "ERR bad\n"
    for at in 100..102 { sign_in("ann {at}") }
    expect send("ann 99", "GET note\n") == "ERR missing\n"

    wait(6m)  // They're closed for being idle.
    for at in 200..300 { sign_in("ann {at}") }
  })
}

test "a malformed request closes the connection, and what follows it isn't run" {
  with_server(() => {
    for request in [
      "HELLO",
      "",
      "GET",
      "GET é",
      "GET {"k".repeat(257)}",
      "GET {"k".repeat(2_000)}",
      "EXPORT 0",
      "PUT note -1",
      "PUT note 4194305",
      "PUT note 99999999999999999999",
      "PUT note 2\nlonger",
      "GOT 1 1",
      "GOT 1 1 abc",
      "GOT 1 1 {adds_a[2..]}",
      "GOT 1 1 {adds_a}00",
      "GOT 1 1 {adds_a.upper_ascii()}",
      "GOT 1 1 {"g".repeat(64)}",
    ] {
      sign_in("stranger")
      expect_closed_with("ERR bad", "stranger", "{request}\nPUT note 1\nx")
    }

    sign_in("client")
    expect send("client", "GET note\n") == "ERR missing\n"
  })
}

test "a body that's cut off isn't saved" {
  with_server(() => {
    sign_in("writer")
    expect send("writer", "PUT note 5\nhal") == ""
    close("writer")
    sign_in("reader")
    expect send("reader", "GET note\n") == "ERR missing\n"
  })
}

test "an export is listed after a power failure, and only to its owner" {
  with_server(() => {
    sign_in("before")
    expect send("before", "EXPORTS\nEXPORT 100\n") == "OK 0\nOK 1 0\n"

    restart_after(:power_loss)
    sign_in("after")
    listing = send("after", "EXPORTS\n")
    expect listing.starts_with("OK 1\n1 open time=") and listing.ends_with(" limit=100\n")
    sign_in("anna", "anna")
    expect send("anna", "EXPORTS\n") == "OK 0\n"
  })
}

test "a part is the same after edits and a power failure, and can be resumed" {
  with_server(() => {
    sign_in("before")
    for key in ["a", "b", "c"] { put("before", key, "old {key}") }
    expect send("before", "EXPORT 160\n") == "OK 1 2\n"
    first = entry("ADD", "a", "old a") + entry("ADD", "b", "old b")
    expect send("before", "FETCH 1 1\n") == framed(first)
    put("before", "b", "new")
    expect send("before", "DELETE c\n") == "OK\n"

    restart_after(:power_loss)
    sign_in("after")
    expect send("after", "FETCH 1 2\n") == framed(entry("ADD", "c", "old c"))
    expect send("after", "FETCH 1 1\n") == framed(first)
    expect send("after", "FETCH 1 1 100\n") == framed(first[100..])
    expect send("after", "FETCH 1 1 158\nFETCH 1 1 159\n") == "OK 0\nERR offset\n"
    expect send("after", "FETCH 1 3\nFETCH 2 1\n") == "ERR missing\nERR missing\n"

    sign_in("anna", "anna")
    expect send("anna", "FETCH 1 1\n") == "ERR missing\n"
  })
}

test "the manifest has each part's size, counts and checksum" {
  with_server(() => {
    sign_in("ann")
    for key in ["a", "b", "c"] { put("ann", key, "old {key}") }
    expect send("ann", "EXPORT 160\n") == "OK 1 2\n"
    put("ann", "d", "late")

    first = entry("ADD", "a", "old a") + entry("ADD", "b", "old b")
    expect listing("ann", "MANIFEST 1\n") == [
      "snapshot records=3 parts=2",
      "part 1 bytes=158 added=2 edited=0 deleted=0 checksum={checksum(first)}",
      "part 2 bytes=79 added=1 edited=0 deleted=0 checksum={checksum(entry("ADD", "c", "old c"))}",
    ]

    sign_in("anna", "anna")
    expect send("anna", "MANIFEST 1\nEXPORT 1\n") == "ERR missing\nOK 1 0\n"
    expect listing("anna", "MANIFEST 1\n") == ["snapshot records=0 parts=0"]
  })
}

test "closing adds the supplement to the manifest, and closing again changes nothing" {
  with_server(() => {
    sign_in("ann")
    for key in ["a", "b"] { put("ann", key, "old") }
    expect send("ann", "EXPORT 1000\nDELETE a\n") == "OK 1 1\nOK\n"
    put("ann", "b", "new")
    sign_in("anna", "anna")
    expect send("anna", "CLOSE 1\n") == "ERR missing\n"
    expect send("ann", "FETCH 1 2\nCLOSE 1\n") == "ERR missing\nOK 1\n"
    put("ann", "b", "too late")
    expect send("ann", "CLOSE 1\n") == "OK 1\n"

    snapshot = entry("ADD", "a", "old") + entry("ADD", "b", "old")
    supplement = "DELETE a\n" + entry("EDIT", "b", "new")
    expect send("ann", "FETCH 1 2\nFETCH 1 1\n") == framed(supplement) + framed(snapshot)
    expect listing("ann", "EXPORTS\n") == ["1 closed limit=1000"]
    expect listing("ann", "MANIFEST 1\n") == [
      "snapshot records=2 parts=1",
      "part 1 bytes=154 added=2 edited=0 deleted=0 checksum={checksum(snapshot)}",
      "supplement records=1 parts=1",
      "part 2 bytes=87 added=0 edited=1 deleted=1 checksum={checksum(supplement)}",
    ]
  })
}

test "a dropped export is gone, and is swept in the background to make room for another" {
  with_server(() => {
    sign_in("ann")
    put("ann", "a", "old")
    for id in 1..=8 { expect send("ann", "EXPORT 1\n") == "OK {id} 1\n" }
    expect send("ann", "EXPORT 1\n") == "ERR quota\n"
    sign_in("anna", "anna")
    expect send("anna", "DROP 1\n") == "ERR missing\n"

    expect send("ann", "DROP 1\n") == "OK\n"
    for request in ["FETCH 1 1", "MANIFEST 1", "CLOSE 1", "DROP 1", "PENDING 1"] {
      expect send("ann", "{request}\n") == "ERR missing\n"
    }

    expect send("ann", "EXPORT 1\n") == "OK 9 1\n"
  })
}

test "a shutdown doesn't wait for an idle client" {
  with_server(() => {
    sign_in("client")
    put("client", "note", "x")
    since = checkpoint()
    send_sigterm()
    expect since.exit_codes() == [0]
    expect checkpoint().at - since.at < 1000
  })
}

test "writes that are sent together are each confirmed once they're on disk" {
  with_server(() => {
    sign_in("ann")
    set_disk_fault(:slow(1s))
    expect write_bytes("ann", "PUT a 0\n\n".repeat(20), 1.5s).bytes() == "OK\n"
    expect write_bytes("ann", "", 1.5s).bytes() == "OK\n"
  })
}

test "no reply waits for the request after it" {
  reads = [
    "GET a", "GET nothing", "EXPORTS", "MANIFEST 1", "FETCH 1 1", "FETCH 1 1 999", "PENDING 1",
  ]
  writes = ["PUT a 1\nx", "DELETE a", "EXPORT 1", "CLOSE 1", "DROP 1", "STAY"]
  request = each(reads[..] + writes[..])
  with_server(() => {
    sign_in("ann")
    put("ann", "a", "old")
    expect send("ann", "EXPORT 1\n") == "OK 1 1\n"

    set_disk_fault(:slow(1s))
    reply = send("ann", "{request}\nPUT slow 0\n\n")
    expect reply.ends_with("\n") and send("ann", "") == "OK\n"
  })
}

// ## Large and slow transfers

const largest_put = "PUT film 4194304\n"

// Sends a byte of each connection's body every 20 seconds.
fn trickle(connections: [Text], byte_count: Int) {
  for _ in 0..byte_count {
    for connection in connections { expect write_bytes(connection, "x", 0s).bytes().is_empty() }
    wait(20s)
  }
}

fn finish_largest_put(connection: Str, bytes_sent: Int) -> Text {
  send(connection, "{"x".repeat((4 << 20) - bytes_sent)}\n")
}

// Takes all of ann's turns for uploads, and returns the connections that have them.
fn begin_four_uploads() -> List<Text> {
  connections = List.filled_by(4, at => "upload {at}")
  for connection in connections {
    sign_in(connection)
    expect write_bytes(connection, largest_put, 0.1s).bytes().is_empty()
  }

  connections
}

test "an upload's five minutes begin when its turn comes" {
  is_in_time = each(true, false)
  with_server(() => {
    ahead = begin_four_uploads()
    sign_in("late")
    expect write_bytes("late", largest_put, 0.1s).bytes().is_empty()
    trickle(ahead + ["late"], 12)
    for connection in ahead { expect finish_largest_put(connection, 12) == "OK\n" }

    trickle(["late"], 14)
    if is_in_time {
      expect finish_largest_put("late", 26) == "OK\n"
    } else {
      trickle(["late"], 1)
      expect write_bytes("late", "", 5s).is_closed()
    }
  })
}

test "an upload can't pause for over 30 seconds, before its body or in it" {
  (header, body) = (each("PUT note 5\n", largest_put), each("", "x"))
  with_server(() => {
    sign_in("ann")
    expect not write_bytes("ann", header + body, 29s).is_closed()
    expect write_bytes("ann", "", 3s).is_closed()
  })
}

test "a shutdown waits for an upload that has begun" {
  (size, sent) = each((5, 0), (5, 1), (200_000, 0), (200_000, 1))
  with_server(() => {
    sign_in("ann")
    expect write_bytes("ann", "PUT a {size}\n{"x".repeat(sent)}", 1s).bytes().is_empty()
    (_, reply) = tasks.all(
      () => send_sigterm(),
      () => {
        wait(1s)
        expect write_bytes("ann", "x", 1s).bytes().is_empty()
        send("ann", "{"x".repeat(size - sent - 1)}\n")
      },
    )

    expect reply == "OK\n"
  })
}

test "uploads that are waiting hold up no download, small upload or other account" {
  with_server(() => {
    body = "x".repeat(200_000)
    for (connection, owner) in [("ann", "ann"), ("anna", "anna")] { sign_in(connection, owner) }
    put("ann", "a", body)
    trickle(begin_four_uploads(), 1)

    put("anna", "a", body)
    put("ann", "b", "small")
    expect send("ann", "GET a\n") == "{framed(body)}\n"
    expect send("ann", "EXPORT 1\nFETCH 1 1\n") == "OK 1 2\n{framed(entry("ADD", "a", body))}"
  })
}

test "a GET that has waited for its turn gives the record as it then is" {
  with_server(() => {
    (largest, larger) = ("x".repeat(4 << 20), "y".repeat(300_000))
    for connection in ["ann", "late"] { sign_in(connection) }
    put("ann", "film", largest)
    put("ann", "note", "x".repeat(200_000))
    for at in 0..4 {
      sign_in("stuck {at}")
      _ = write_bytes("stuck {at}", "GET film\n", 0s)
    }

    wait(1s)
    expect send("late", "GET note\n") == ""
    put("ann", "note", larger)
    close("stuck 0")
    expect send("late", "") == "{framed(larger)}\n"
  })
}

// Sends the request, and then reads nothing for that long. Returns none if that gets it cut off.
fn reply_after_pause(request: Str, pause: Duration) -> Text? {
  sign_in("slow")
  beginning = write_bytes("slow", request, 0s).bytes()
  wait(pause)
  rest = write_bytes("slow", "", 10s)
  close("slow")
  if rest.is_closed() { none } else { (beginning + rest.bytes()).utf8_lossy() }
}

test "a download survives four minutes without progress, and after twelve can be resumed" {
  with_server(() => {
    body = "x".repeat(600_000)
    part = entry("ADD", "a", body)
    sign_in("ann")
    put("ann", "a", body)
    expect send("ann", "EXPORT 1\n") == "OK 1 1\n"

    expect reply_after_pause("FETCH 1 1\n", 4m) == framed(part)
    expect reply_after_pause("FETCH 1 1\n", 12m) is none
    expect reply_after_pause("FETCH 1 1 60000\n", 0s) == framed(part[60_000..])
  })
}

test "every long reply is cut off after five minutes without progress, and no sooner" {
  with_server(() => {
    sign_in("ann")
    put("ann", "!", "x".repeat(200_000))
    for at in 0..800 { put("ann", "{at}", "") }
    expect send("ann", "EXPORT 1\n") == "OK 1 801\n"

    requests: List<Text> = ["GET !\n", "FETCH 1 1\n", "MANIFEST 1\n", "PENDING 1\n".repeat(40)]
    for request in requests {
      whole = reply_after_pause(request, 0s) else panic("it's cut off at once")
      expect reply_after_pause(request, 5m - 2s) == whole
      expect reply_after_pause(request, 5m + 30s) is none
    }
  })
}

// Begins an export of three records in one part, which takes several pieces. Returns that part.
fn export_large_part() -> Text {
  body = "x".repeat(300_000)
  sign_in("ann")
  for key in ["a", "b", "c"] { put("ann", key, body) }
  expect send("ann", "EXPORT 1000000\n") == "OK 1 1\n"
  ["a", "b", "c"].map(key => entry("ADD", key, body)).join("")
}

// Sends the request while a slow client is partway through that export's part.
fn expect_download_is_cut_off_by(request: Str, id: Int, part: Str) {
  sign_in("slow")
  beginning = write_bytes("slow", "FETCH {id} 1\n", 0s)
  wait(1s)  // The server sends until the client's buffer is full.
  expect send("ann", "{request}\n") == "OK\n"
  rest = write_bytes("slow", "", 10s)

  received = beginning.bytes() + rest.bytes()
  expect rest.is_closed() and 300_000 < received.size < part.size
  expect framed(part).bytes.starts_with(received)
}

test "a download that's dropped partway is cut off, with no error line among its bytes" {
  with_server(() => expect_download_is_cut_off_by("DROP 1", 1, export_large_part()))
}

test "ERASE cuts off a download of any export, with no error line among its bytes" {
  id = each(1, 2)
  with_server(() => {
    part = export_large_part()
    expect_replies("ann", [
      ("EXPORT 1000000", "OK 2 1"),
      ("LEAVE 1", "OK 0"),
      ("GOT 1 1 {checksum(part)}", "OK"),
    ])

    expect_download_is_cut_off_by("ERASE 1", id, part)
  })
}

// ## Leaving

test "a receipt needs a part of my own and that part's checksum, and belongs to one export" {
  with_server(() => {
    export_a_and_b()
    expect send("ann", "GOT 1 1 {adds_b}\n") == "ERR mismatch\n"
    for request in ["GOT 1 3 {edits_a}", "GOT 1 0 {adds_a}", "GOT 2 1 {adds_a}", "PENDING 2"] {
      expect send("ann", "{request}\n") == "ERR missing\n"
    }

    for _ in 0..2 { expect send("ann", "GOT 1 2 {adds_b}\n") == "OK\n" }
    expect send("ann", "GOT 1 2 {adds_a}\n") == "ERR mismatch\n"

    sign_in("anna", "anna")
    expect send("anna", "GOT 1 1 {adds_a}\nPENDING 1\n") == "ERR missing\nERR missing\n"

    restart_after(:kill)
    sign_in_again("ann")
    expect send("ann", "PENDING 1\n") == "OK 1\n1\n"
    expect send("ann", "EXPORT 1\nPENDING 2\n") == "OK 2 2\nOK 2\n1\n2\n"
  })
}

test "the supplement's parts are pending once the export is closed" {
  with_server(() => {
    export_a_and_b()
    put("ann", "a", "z")
    expect send("ann", "GOT 1 1 {adds_a}\nPENDING 1\n") == "OK\nOK 1\n2\n"
    expect send("ann", "GOT 1 3 {edits_a}\n") == "ERR missing\n"
    expect send("ann", "CLOSE 1\nPENDING 1\n") == "OK 1\nOK 2\n2\n3\n"
    expect send("ann", "GOT 1 3 {edits_a}\nPENDING 1\n") == "OK\nOK 1\n2\n"
  })
}

// Fixes a moment or a closing time, and cuts the power before any part of it is planned.
fn interrupt_planning(request: Str) {
  set_disk_fault(:slow(1s))
  expect write_bytes("ann", request, 1.5s).bytes().is_empty()
  restart_after(:power_loss)
  sign_in_again("ann")
}

test "GOT and PENDING finish a plan that was interrupted" {
  (request, reply) = each(("GOT 1 3 {edits_a}\n", "OK\n"), (Text("PENDING 1\n"), "OK 3\n1\n2\n3\n"))
  with_server(() => {
    export_a_and_b()
    put("ann", "a", "z")
    interrupt_planning("CLOSE 1\n")
    expect send("ann", request) == reply
  })
}

test "a frozen account refuses writes, even after a crash, and does everything else" {
  with_server(() => {
    export_a_and_b()
    export_a_and_b("anna")
    expect_replies("ann", [("EXPORT 1000", "OK 2 1"), ("LEAVE 1", "OK 0"), ("LEAVE 1", "OK 0")])

    restart_after(:kill)
    sign_in_again("ann")
    expect_replies("ann", [
      ("PUT c 8\nDELETE a", "ERR frozen"),
      ("DELETE a", "ERR frozen"),
      ("DELETE nothing", "ERR frozen"),
      ("DROP 1", "ERR frozen"),
      ("LEAVE 2", "ERR frozen"),
      ("LEAVE 9", "ERR missing"),
      ("GET a", "OK 1\nx"),
    ])

    expect listing("ann", "EXPORTS\n") == ["1 leaving limit=1", "2 open limit=1000"]
    expect_replies("ann", [
      ("CLOSE 2", "OK 0"),
      ("ERASE 2", "ERR order"),
      ("DROP 2", "OK"),
      ("EXPORT 1", "OK 3 2"),
    ])
    expect restore("ann", 1) == records([("a", "x"), ("b", "y")])

    sign_in("neighbor", "anna")
    expect_replies("neighbor", [("DELETE a", "OK"), ("DROP 1", "OK")])
  })
}

test "a write after closing makes an export stale, even if it's undone" {
  with_server(() => {
    export_a_and_b()
    expect_replies("ann", [
      ("CLOSE 1", "OK 0"),
      ("GOT 1 1 {adds_a}", "OK"),
      ("GOT 1 2 {adds_b}", "OK"),
      ("ERASE 1", "ERR order"),
      ("PUT c 1\nw", "OK"),
      ("DELETE c", "OK"),
      ("LEAVE 1", "ERR stale"),
      ("PUT c 1\nw", "OK"),
      ("EXPORT 1", "OK 2 3"),
      ("LEAVE 2", "OK 0"),
      ("LEAVE 1", "ERR frozen"),
    ])
  })
}

test "a customer who stays keeps the closed export and its receipts" {
  with_server(() => {
    export_a_and_b()
    expect_replies("ann", [
      ("STAY", "OK"),
      ("LEAVE 1", "OK 0"),
      ("GOT 1 1 {adds_a}", "OK"),
      ("GOT 1 2 {adds_b}", "OK"),
      ("STAY", "OK"),
    ])

    expect listing("ann", "EXPORTS\n") == ["1 closed limit=1"]
    expect_replies("ann", [
      ("ERASE 1", "ERR order"),
      ("DELETE nothing", "ERR missing"),
      ("LEAVE 1", "OK 0"),
      ("PENDING 1", "OK 0"),
      ("STAY", "OK"),
      ("PUT a 1\nz", "OK"),
      ("LEAVE 1", "ERR stale"),
    ])
  })
}

test "being frozen comes ahead of a full disk" {
  with_server(() => {
    export_a_and_b()
    sign_in("anna", "anna")
    expect send("ann", "LEAVE 1\n") == "OK 0\n"
    set_disk_fault(:full)
    expect send("anna", "PUT a 0\n\n") == "ERR down\n"
    expect_replies("ann", [("PUT a 0\n", "ERR frozen"), ("DELETE a", "ERR frozen")])
  })
}

test "a write that races with LEAVE is in the supplement just if it was confirmed" {
  with_server(() => {
    export_a_and_b()
    writers: List<Text> = ["one", "two", "three"]
    for client in writers + ["slow"] { sign_in(client) }
    expect send("slow", "PUT slow 4\nha") == ""
    delay = each(0s, 150ms)

    (replies, left) = simulate(
      only: [],
      () => tasks.all(
        () => tasks.map(writers, client => List.filled_by(3, at => {
          key = "{client}{at}"
          (key, send(client, "PUT {key} 1\nw\n"))
        })),
        () => {
          wait(delay)
          send("ann", "LEAVE 1\n")
        },
      ),
    )

    expect send("slow", "lf\n") == "ERR frozen\n"
    var account = records([("a", "x"), ("b", "y")])
    for (key, reply) in replies.flatten() {
      if reply == "OK\n" { account[key] = "w" } else { expect reply == "ERR frozen\n" }
    }

    expect left == "OK {account.size - 2}\n" and restore("ann", 1) == account
  })
}

test "a customer leaves for good, and a neighbor loses nothing" {
  with_server(() => {
    export_a_and_b()
    export_a_and_b("anna")
    sign_in("earlier")
    expect_replies("ann", [
      ("PUT a 1\nz", "OK"),
      ("LEAVE 1", "OK 1"),
      ("PENDING 1", "OK 3\n1\n2\n3"),
      ("GOT 1 3 {edits_a}", "OK"),
      ("GOT 1 1 {adds_a}", "OK"),
      ("ERASE 1", "ERR pending"),
      ("GOT 1 2 {adds_b}", "OK"),
      ("PENDING 1", "OK 0"),
      ("ERASE 1", "OK"),
    ])

    expect_closed_with("ERR gone", "earlier", "GET a")
    expect_closed_with("ERR gone", "later", "AUTH {token_of("ann")}")
    restart_after(:kill)
    expect_closed_with("ERR gone", "later", "AUTH {token_of("ann")}")

    wait(2s)
    sign_in("neighbor", "anna")
    expect_replies("neighbor", [("GET a", "OK 1\nx"), ("PENDING 1", "OK 2\n1\n2")])
    expect restore("neighbor", 1) == records([("a", "x"), ("b", "y")])
  })
}

test "an empty account can leave" {
  with_server(() => {
    sign_in("ann")
    expect_replies("ann", [
      ("ERASE 1", "ERR missing"),
      ("EXPORT 1", "OK 1 0"),
      ("LEAVE 1", "OK 0"),
      ("PENDING 1", "OK 0"),
      ("ERASE 1", "OK"),
    ])

    expect_closed_with("ERR gone", "ann", "STAY")
  })
}

test "every request to an erased account gets ERR gone, and so does AUTH at the limit" {
  requests: List<Text> = [
    "PUT a 1\nx",
    "GET a",
    "GET nothing",
    "DELETE a",
    "EXPORT 1",
    "EXPORTS",
    "MANIFEST 1",
    "FETCH 1 1",
    "FETCH 2 1",
    "FETCH 9 1",
    "CLOSE 2",
    "DROP 1",
    "GOT 1 1 {adds_a}",
    "PENDING 1",
    "LEAVE 1",
    "STAY",
    "ERASE 1",
    "HELLO",
    "GET {"k".repeat(2_000)}",
  ]

  with_server(() => {
    export_a_and_b()
    expect send("ann", "EXPORT 1\n") == "OK 2 2\n"
    for at in 0..99 { sign_in("ann {at}") }
    expect send("ann 98", "PUT slow 4\nha") == ""
    get_ready_to_erase()
    expect send("ann", "ERASE 1\n") == "OK\n"

    expect_closed_with("ERR gone", "extra", "AUTH {token_of("ann")}")
    expect_closed_with("ERR gone", "ann 98", "lf")
    for at, request in requests { expect_closed_with("ERR gone", "ann {at}", request) }
  })
}

test "ERASE waits for the receipts of parts that an interrupted LEAVE didn't plan" {
  is_edited = each(false, true)
  with_server(() => {
    export_a_and_b()
    expect_replies("ann", [("GOT 1 1 {adds_a}", "OK"), ("GOT 1 2 {adds_b}", "OK")])
    if is_edited { put("ann", "a", "z") }
    interrupt_planning("LEAVE 1\n")

    if is_edited {
      expect_replies("ann", [("ERASE 1", "ERR pending"), ("GOT 1 3 {edits_a}", "OK")])
    }

    expect send("ann", "ERASE 1\n") == "OK\n"
  })
}

test "an erased account's bytes are out of the data folder in a day, even with restarts" {
  restarts = each(1, 6)
  with_server(() => {
    sign_in("ann")
    sign_in("anna", "anna")
    put("anna", "note", "neighbor's body")
    put("ann", "private-key", "older body")
    expect send("ann", "EXPORT 1\n") == "OK 1 1\n"
    put("ann", "private-key", "current body")
    receipt = checksum(entry("ADD", "private-key", "current body"))
    expect_replies("ann", [
      ("EXPORT 1", "OK 2 1"),
      ("LEAVE 2", "OK 0"),
      ("GOT 2 1 {receipt}", "OK"),
    ])
    traces = ["private-key", "older body", "current body"]
    for text in traces { expect count_files_containing(text) > 0 }

    expect send("ann", "ERASE 2\n") == "OK\n"
    for _ in 0..restarts {
      restart_after(:kill)
      wait(24h / restarts, jumps: 24 / restarts)
    }

    for text in traces { expect count_files_containing(text) == 0 }
    expect count_files_containing("neighbor's body") > 0
    expect_closed_with("ERR gone", "later", "AUTH {token_of("ann")}")
  })
}

// ## Sweeps

// Gives ann an export whose sweep takes four batches, since each frees 8 MiB at most.
fn export_old_versions() {
  sign_in("ann")
  keys = List.filled_by(7, at => "film{at}")
  for key in keys { put("ann", key, "x".repeat(4 << 20)) }
  expect send("ann", "EXPORT 1\n") == "OK 1 7\n"
  for key in keys { put("ann", key, "") }
}

test "a sweep that lasts over a minute isn't logged as stuck" {
  with_server(() => {
    export_old_versions()
    since = checkpoint()
    set_disk_fault(:slow(25s))
    expect write_bytes("ann", "DROP 1\n", 1m).bytes() == "OK\n"
    for _ in 0..18 { wait(10s) }
    expect since.log_lines().filter(line => line.contains("is down")) == []
  })
}

// Each number in the line that's followed by a unit of time.
fn durations_in(line: Str) -> List<Duration> {
  words = line.words().list()
  var found = List<Duration>()
  for at in 1..words.size {
    count = words[at - 1].to_int() else continue
    match words[at].trim_chars(ascii_set(",.")) {
      "s" | "seconds" => found.push(1s * count)
      "minutes" => found.push(1m * count)
      "hours" => found.push(1h * count)
      "days" => found.push(24h * count)
      else => {}
    }
  }

  found
}

// Takes the account's other seven places, so that EXPORT is busy while export 1 is being swept.
fn take_other_places(owner: Str) {
  for id in 2..=8 { expect send(owner, "EXPORT 1 nothing/\n") == "OK {id} 0\n" }
}

// Returns the time at which the account got the swept export's place, which has to be soon.
fn wait_for_sweep(owner: Str) -> Int {
  deadline = checkpoint().at + 4m.ms()
  loop {
    reply = write_bytes(owner, "EXPORT 1 nothing/\n", 2m).bytes()
    if reply == "OK 9 0\n" { return checkpoint().at }
    expect reply == "ERR busy\n" and checkpoint().at < deadline
    wait(5s)
  }
}

test "whatever the clock does, sweeps take turns and finish, and no logged wait is made up" {
  jump = each(-24h * 365, 0s, 24h * 365)
  with_server(() => {
    export_old_versions()
    export_a_and_b("anna")
    for owner in ["ann", "anna"] { take_other_places(owner) }
    since = checkpoint()
    set_disk_fault(:slow(25s))
    _ = tasks.map(["ann", "anna"], owner => {
      if owner == "anna" { wait(1s) }
      expect write_bytes(owner, "DROP 1\n", 2m).bytes() == "OK\n"
    })

    move_clock(jump)

    (long, short) = tasks.all(() => wait_for_sweep("ann"), () => wait_for_sweep("anna"))
    expect short < long
    for line in since.log_lines().filter(it => it.contains("wait")) {
      expect durations_in(line).filter(duration => duration > 6m) == []
    }
  })
}

test "a sweep goes on by itself once the disk works again" {
  with_server(() => {
    export_old_versions()
    take_other_places("ann")
    set_disk_fault(:slow(1s))
    expect send("ann", "DROP 1\n") == "OK\n"
    since = checkpoint()
    set_disk_fault(:error)
    wait(1m)
    expect 1 <= since.log_lines().count(line => line.contains("a sweep failed")) <= 6
    set_disk_fault(:ok)
    _ = wait_for_sweep("ann")
  })
}

// ## Prefixes

// The checksums of a part that adds mail/a and mail/b, and of the supplement to `change_mail`.
const adds_mail = "de666096fbda02f0d746508fbfcf53321481502c2f6140227ecbb422e0c2cdb2"
const changes_mail = "37d7b4475e5f63d2475f6efee236f5ee3942bd03f744bb6b90d637c17e6039eb"

const six_records: List<(Text, Text)> = [
  ("Mail/c", "q"),
  ("mail", "m"),
  ("mail/a", "x"),
  ("mail/b", "y"),
  ("mail0", "n"),
  ("photo/a", "p"),
]

fn with_six_records(scenario: fn()) {
  with_server(() => {
    sign_in("ann")
    for (key, body) in six_records { put("ann", key, body) }
    scenario()
  })
}

fn additions(pairs: [(Text, Text)]) -> Text {
  pairs.map(((key, body)) => entry("ADD", key, body)).join("")
}

fn change_mail() {
  put("ann", "mail/a", "z")
  for key in ["mail/c", "mail/d", "photo/b"] { put("ann", key, "w") }
  expect_replies("ann", [("DELETE mail/b", "OK"), ("DELETE mail0", "OK")])
}

test "an export of one folder has its records, and then a supplement of its changes" {
  with_six_records(() => {
    snapshot = "OK 160\n" + additions([("mail/a", "x"), ("mail/b", "y")])
    snapshot_lines: List<Text> = [
      "snapshot records=2 parts=1 prefix=mail/",
      "part 1 bytes=160 added=2 edited=0 deleted=0 checksum={adds_mail}",
    ]

    expect send("ann", "EXPORT 1000 mail/\n") == "OK 1 1\n"
    expect send("ann", "FETCH 1 1\n") == snapshot
    expect listing("ann", "MANIFEST 1\n") == snapshot_lines

    change_mail()
    expect send("ann", "CLOSE 1\n") == "OK 1\n"
    expect send("ann", "FETCH 1 2\n")
      == "OK 255\n{entry("EDIT", "mail/a", "z")}DELETE mail/b\n"
        + additions([("mail/c", "w"), ("mail/d", "w")])
    expect listing("ann", "MANIFEST 1\n")
      == snapshot_lines + [
        "supplement records=3 parts=1 prefix=mail/",
        "part 2 bytes=255 added=2 edited=1 deleted=1 checksum={changes_mail}",
      ]

    expect send("ann", "FETCH 1 1\n") == snapshot
  })
}

test "a prefix is compared byte for byte, and its export counts toward the eight" {
  with_six_records(() => expect_replies("ann", [
    ("EXPORT 160 mail/", "OK 1 1"),
    ("EXPORT 159 mail/", "OK 2 2"),
    ("EXPORT 1 mail", "OK 3 4"),
    ("EXPORT 1 mail/a", "OK 4 1"),
    ("EXPORT 1 mail/*", "OK 5 0"),
    ("EXPORT 1 Mail", "OK 6 1"),
    ("EXPORT 1", "OK 7 6"),
    ("EXPORT 1 ~", "OK 8 0"),
    ("EXPORT 1 mail/", "ERR quota"),
  ]))
}

test "an empty folder has no snapshot parts, and a quiet one has no supplement parts" {
  with_six_records(() => {
    expect_replies("ann", [("EXPORT 1000 notes/", "OK 1 0"), ("EXPORT 1000 photo/", "OK 2 1")])
    put("ann", "notes/a", "x")
    part = entry("ADD", "notes/a", "x")
    expect send("ann", "CLOSE 1\nFETCH 1 1\n") == "OK 1\nOK 81\n{part}"
    expect listing("ann", "MANIFEST 1\n") == [
      "snapshot records=0 parts=0 prefix=notes/",
      "supplement records=1 parts=1 prefix=notes/",
      "part 1 bytes=81 added=1 edited=0 deleted=0 checksum={checksum(part)}",
    ]

    expect send("ann", "CLOSE 2\n") == "OK 0\n"
  })
}

test "a folder's export survives a crash and takes receipts, beside one of the whole account" {
  with_six_records(() => {
    expect_replies("ann", [
      ("EXPORT 1000 mail/", "OK 1 1"),
      ("EXPORT 1000", "OK 2 1"),
      ("DELETE mail/b", "OK"),
    ])

    restart_after(:kill)
    sign_in_again("ann")
    expect listing("ann", "EXPORTS\n") == ["1 open limit=1000 prefix=mail/", "2 open limit=1000"]
    expect_replies("ann", [
      ("FETCH 1 1 158", "OK 2\ny"),
      ("PENDING 1", "OK 1\n1"),
      ("GOT 1 1 {adds_mail}", "OK"),
      ("PENDING 1", "OK 0"),
      ("DROP 1", "OK"),
    ])

    wait(2s)  // for the sweep
    expect send("ann", "FETCH 2 1\n") == "OK 478\n{additions(six_records)}"
  })
}

test "a malformed prefix closes the connection, and begins no export" {
  with_six_records(() => {
    for words in ["1000 ", "1000 my mail", "1000 é", "0 mail/", "1000 {"k".repeat(257)}"] {
      sign_in("stranger")
      expect_closed_with("ERR bad", "stranger", "EXPORT {words}")
    }

    expect send("ann", "EXPORT 1000 {"k".repeat(256)}\n") == "OK 1 0\n"
  })
}

test "a folder's export can't be used to leave, and trying neither closes it nor freezes" {
  with_six_records(() => {
    expect_replies("ann", [("EXPORT 1000 mail/", "OK 1 1"), ("LEAVE 1", "ERR partial")])
    expect listing("ann", "EXPORTS\n") == ["1 open limit=1000 prefix=mail/"]
    change_mail()
    expect_replies("ann", [
      ("CLOSE 1", "OK 1"),
      ("GOT 1 1 {adds_mail}", "OK"),
      ("GOT 1 2 {changes_mail}", "OK"),
      ("LEAVE 1", "ERR partial"),
      ("ERASE 1", "ERR order"),
      ("EXPORT 1000", "OK 2 1"),
      ("LEAVE 2", "OK 0"),
      ("LEAVE 1", "ERR frozen"),
      ("ERASE 1", "ERR order"),
      ("ERASE 2", "ERR pending"),
      ("GET photo/a", "OK 1\np"),
    ])
  })
}

// ## Privacy

type Few = Int where 1 <= it <= 2  // So that different accounts often use the same keys and IDs.

type Action =
  | put(key: Few, copies: Few)
  | delete(key: Few)
  | export(hundreds: Few)
  | export_under(prefix: Few)
  | close(id: Few)
  | drop(id: Few)
  | use_up_exports
  | got(id: Few, number: Few)
  | leave(id: Few)
  | stay

data Turn { own: Action, neighbors: Action }
type Turns = List<Turn> where it.size <= 8

// Each of these functions uses the connection that has the account's name.
fn act(owner: Str, action: Action, word: Str) -> Text {
  reply = send(owner, match action {
    :put(key, copies) => "PUT {key} {copies * word.size}\n{word.repeat(copies)}\n"
    :delete(key) => "DELETE {key}\n"
    :export(hundreds) => "EXPORT {hundreds}00\n"
    :export_under(prefix) => "EXPORT 100 {prefix}\n"
    :close(id) => "CLOSE {id}\n"
    :drop(id) => "DROP {id}\n"
    :use_up_exports => "EXPORT 1\n".repeat(9)
    :got(id, number) => "GOT {id} {number} {listed_checksum(owner, id, number)}\n"
    :leave(id) => "LEAVE {id}\n"
    :stay => "STAY\n"
  })

  if action is :drop(_) { wait(2s) }  // for the sweep
  reply
}

// If there's no such part, it's some other part's.
fn listed_checksum(owner: Str, id: Int, number: Int) -> Text {
  manifest = send(owner, "MANIFEST {id}\n")
  line = manifest.lines().first_where(it => it.starts_with("part {number} ")) else return adds_a
  line.last_bytes(64)
}

// The replies to every request that only reads, without their times.
fn look_around(owner: Str) -> Text {
  var requests = "EXPORTS\n"
  for few in 1..=2 {
    requests.add("GET {few}\nMANIFEST {few}\nFETCH {few} 1 80\nPENDING {few}\n")
    for number in 1..=4 { requests.add("FETCH {few} {number}\n") }
  }

  send(owner, requests).words().filter(word => not word.starts_with("time=")).join(" ")
}

// Plays the same actions in two accounts. The first has the server to itself, and the second has
// other accounts' rows on both sides of its own.
fn expect_neighbors_are_unseen(turns: [Turn]) {
  with_server(() => {
    sign_in("an", "an")
    alone = turns.map(turn => (act("an", turn.own, "mine"), look_around("an")))

    for owner in ["ann", "anna"] { sign_in(owner, owner) }
    for at, turn in turns {
      expect act("anna", turn.neighbors, "secret") != ""
      expect (act("ann", turn.own, "mine"), look_around("ann")) == alone[at]
    }

    if alone.last() is some((_, seen)) { expect look_around("an") == seen }
  })
}

test "no reply depends on what other accounts do" (turns: Turns) {
  expect_neighbors_are_unseen(turns)
}

test "no reply in an export's life depends on how far a neighbor's has got" {
  life: List<Action> = [
    :put(1, 1),
    :put(2, 2),
    :export(1),
    :delete(1),
    :close(1),
    :got(1, 2),
    :leave(1),
    :use_up_exports,
    :stay,
    :drop(1),
    :delete(1),
  ]

  lead = each(0, 2, 5, 7, 10)
  expect_neighbors_are_unseen(List.filled_by(life.size, at => {
    Turn { own: life[at], neighbors: life[(at + lead) % life.size] }
  }))
}

// ## Races and faults

const racing_writes = "PUT a 3\nnew\nDELETE b\nPUT c 3\nnew\n"

// Waits for all three replies, however far apart they come.
fn send_racing_writes(connection: Str) -> Text {
  send_until(connection, racing_writes, "OK\nOK\nOK\n")
}

// The account before `racing_writes`, and after each of them in turn.
fn racing_moments() -> List<Map<Text, Text>> {
  [
    records([("a", "old"), ("b", "old")]),
    records([("a", "new"), ("b", "old")]),
    records([("a", "new")]),
    records([("a", "new"), ("c", "new")]),
  ]
}

test "an export that races with writes holds one real moment, and the supplement has the rest" {
  with_server(() => {
    for client in ["writer", "exporter"] { sign_in(client) }
    for key in ["a", "b"] { put("writer", key, "old") }
    (written, exported) = simulate(
      only: [],
      () => tasks.all(() => send_racing_writes("writer"), () => send("exporter", "EXPORT 1\n")),
    )

    expect written == "OK\nOK\nOK\n" and exported.starts_with("OK 1 ")
    expect racing_moments().has(restore("exporter", 1))
    expect send("exporter", "CLOSE 1\n").starts_with("OK ")
    expect restore("exporter", 1) == racing_moments()[3]
  })
}

test "clients that close and fetch during writes all get the same export" {
  with_server(() => {
    for client in ["writer", "first", "second"] { sign_in(client) }
    for key in ["a", "b"] { put("writer", key, "old") }
    expect send("first", "EXPORT 1\n") == "OK 1 2\n"
    if each(false, true) { set_disk_fault(:slow(1s)) }  // One sees a CLOSE that isn't synced yet.
    replies = simulate(only: [], () => tasks.map(["writer", "first", "second"], client => {
      if client == "writer" { return send_racing_writes(client) }
      send_and_listen(client, "CLOSE 1\nFETCH 1 2\nMANIFEST 1\n", 20s)
    }))

    expect replies[1] == replies[2] and replies[1].contains(framed(entry("ADD", "b", "old")))
    expect racing_moments().has(restore("first", 1))
  })
}

// Each of these runs many times, with a crash, a power loss, a full disk or a failed sync at each
// write in turn.
test "whatever fails, a confirmed write is kept, and no write reaches an export" {
  with_server(() => {
    sign_in("writer")
    for key in ["a", "b"] { put("writer", key, "old") }
    expect send("writer", "EXPORT 1\n") == "OK 1 2\n"
    confirmed = simulate(() => send_racing_writes("writer")).count("OK\n")

    sign_in("reader")
    expect restore("reader", 1) == racing_moments()[0]
    expect send("reader", "CLOSE 1\n").starts_with("OK ")
    expect racing_moments()[confirmed..].has(restore("reader", 1))
  })
}

test "whatever fails, an export that was begun can be finished" {
  with_server(() => {
    sign_in("before")
    for key in ["a", "b"] { put("before", key, "old") }
    reply = simulate(() => send("before", "EXPORT 1\n"))

    sign_in("after")
    if listing("after", "EXPORTS\n").is_empty() {
      expect not reply.starts_with("OK")
      expect send("after", "EXPORT 1\n") == "OK 1 2\n"
    }

    expect send("after", racing_writes) == "OK\nOK\nOK\n"
    expect send("after", "FETCH 1 2\n") == framed(entry("ADD", "b", "old"))
    expect restore("after", 1) == racing_moments()[0]
  })
}

test "whatever fails, a folder's export keeps its prefix, and its counts come out right" {
  with_server(() => {
    sign_in("before")
    for key in ["a", "b", "bb"] { put("before", key, "old") }
    requests = "EXPORT 1 b\nDELETE b\nCLOSE 1\n"
    reply = simulate(() => send_until("before", requests, "OK 1 2\nOK\nOK 1\n"))

    sign_in("after")
    if listing("after", "EXPORTS\n").is_empty() {
      expect not reply.starts_with("OK")
      expect send("after", "EXPORT 1 b\n") == "OK 1 2\n"
    }

    _ = send("after", "DELETE b\n")
    expect_replies("after", [("DELETE a", "OK"), ("CLOSE 1", "OK 1")])
    expect listing("after", "MANIFEST 1\n").filter(line => not line.starts_with("part "))
      == ["snapshot records=2 parts=2 prefix=b", "supplement records=1 parts=1 prefix=b"]
    expect restore("after", 1) == records([("bb", "old")])
  })
}

test "an export whose reply was lost is listed, even if it's still being saved" {
  with_server(() => {
    for client in ["before", "after"] { sign_in(client) }
    set_disk_fault(:slow(1s))
    expect write_bytes("before", "EXPORT 1\n", 0.2s).bytes().is_empty()
    close("before")
    expect listing("after", "EXPORTS\n") == ["1 open limit=1"]
  })
}

test "EXPORTS settles what became of any request about exports that got no reply" {
  request = each("EXPORT 1", "CLOSE 1", "DROP 1", "LEAVE 1")
  patience = each(0.2s, 1.2s, 2.2s)
  is_behind_a_neighbor = each(false, true)
  with_server(() => {
    for client in ["before", "after"] { sign_in(client) }
    sign_in("anna", "anna")
    expect send("before", "EXPORT 1\n") == "OK 1 0\n"

    set_disk_fault(:slow(1s))
    if is_behind_a_neighbor { _ = write_bytes("anna", "PUT a 0\n\n", 0.1s) }
    _ = write_bytes("before", "{request}\n", patience)
    close("before")
    at_once = listing("after", "EXPORTS\n")
    wait(10s)
    expect listing("after", "EXPORTS\n") == at_once
  })
}

test "whatever fails, closing can be repeated, and a sweep spares other exports" {
  with_server(() => {
    sign_in("before")
    for key in ["a", "b"] { put("before", key, "old") }
    expect send("before", "EXPORT 1\nEXPORT 1\n{racing_writes}") == "OK 1 2\nOK 2 2\nOK\nOK\nOK\n"
    simulate(() => {
      _ = send("before", "DROP 1\nCLOSE 2\n")
      wait(2s)
    })

    sign_in("after")
    expect send("after", "CLOSE 2\n") == "OK 3\n"
    expect restore("after", 2) == racing_moments()[3]
  })
}

test "whatever fails, a confirmed receipt, freeze or erasure is kept" {
  set_time_limit(120s)
  with_server(() => {
    export_a_and_b()
    export_a_and_b("anna")
    requests = "GOT 1 1 {adds_a}\nLEAVE 1\nGOT 1 2 {adds_b}\nERASE 1\n"
    confirmed = simulate(() => {
      reply = send_until("ann", requests, "OK\nOK 0\nOK\nOK\n")
      wait(2s)  // for the sweep
      reply.count("OK")
    })

    // What the account looks like after each of those requests in turn.
    stages: List<Text> = [
      "OK\nOK 2\n1\n2\nERR missing\n",
      "OK\nOK 1\n2\nERR missing\n",
      "OK\nOK 1\n2\nERR frozen\n",
      "OK\nOK 0\nERR frozen\n",
      "ERR gone\n",
    ]

    probe = "AUTH {token_of("ann")}\nPENDING 1\nDELETE nothing\n"
    seen = send_and_listen("after", probe, 10s)
    expect stages[confirmed..].has(seen)
    if seen != "ERR gone\n" {
      expect restore("after", 1) == records([("a", "x"), ("b", "y")])
    }

    sign_in("neighbor", "anna")
    expect restore("neighbor", 1) == records([("a", "x"), ("b", "y")])
  })
}

test "nobody is told OK, frozen or gone on the strength of a change that isn't on disk yet" {
  receipt = "GOT 1 1 {adds_a}"
  (request, question, answer) = each(
    ("LEAVE 1", "LEAVE 1", "OK 0\n"),
    ("LEAVE 1", "DELETE nothing", "ERR frozen\n"),
    (receipt[..], receipt[..], "OK\n"),
    ("STAY", "STAY", "OK\n"),
    ("ERASE 1", "ERASE 1", "ERR gone\n"),
  )

  with_server(() => {
    export_a_and_b()
    if request is "STAY" | "ERASE 1" { get_ready_to_erase() }
    sign_in("other")
    set_disk_fault(:slow(1s))
    expect write_bytes("ann", "{request}\n", 0.2s).bytes().is_empty()
    expect write_bytes("other", "{question}\n", 0.5s).bytes().is_empty()
    expect send("other", "") == answer
  })
}

test "whatever fails, a confirmed STAY is kept" {
  with_server(() => {
    export_a_and_b()
    get_ready_to_erase()
    reply = simulate(() => send("ann", "STAY\n"))

    sign_in("after")
    deleted = send("after", "DELETE a\n")
    expect deleted == "OK\n" or (deleted == "ERR frozen\n" and reply != "OK\n")
    expect send("after", "PENDING 1\n") == "OK 0\n"
  })
}

test "if ERASE races with STAY and a write, either it wins or they do" {
  with_server(() => {
    export_a_and_b()
    get_ready_to_erase()
    sign_in("doubter")
    if each(false, true) { set_disk_fault(:slow(1s)) }
    replies = simulate(
      only: [],
      () => tasks.all(
        () => send("ann", "ERASE 1\n"),
        () => send_and_listen("doubter", "STAY\nPUT c 1\nw\n", 10s),
      ),
    )

    if replies.0 == "OK\n" {
      expect replies.1 == "ERR gone\n"
    } else {
      expect replies == ("ERR order\n", "OK\nOK\n") and send("ann", "GET c\n") == "OK 1\nw\n"
    }
  })
}

test "planning goes on from the middle of a part after a power failure" {
  set_time_limit(120s)
  with_server(() => {
    account =
      Map.of(List.filled_by(usual_batch_size + 1, i => i), i => (i.zero_pad(4), Text("old")))
    sign_in("before")
    for key, body in account { put("before", key, body) }

    // One sync fixes the moment and another saves each batch, so one of these falls between
    // batches.
    set_disk_fault(:slow(1s))
    expect write_bytes("before", "EXPORT 50000\n", 0s).bytes().is_empty()
    wait(each(1.5s, 2.5s))
    restart_after(:power_loss)

    sign_in("after")
    expect send("after", "DELETE 0999\nDELETE 1000\n") == "OK\nOK\n"
    expect restore("after", 1) == account
  })
}

test "parts can still be fetched while the disk is full" {
  with_server(() => {
    for client in ["writer", "reader"] { sign_in(client) }
    for key in ["a", "b"] { put("writer", key, "old") }
    expect send("writer", "EXPORT 1\n") == "OK 1 2\n"

    set_disk_fault(:full)
    expect send("writer", racing_writes) == "ERR down\n"
    expect restore("reader", 1) == racing_moments()[0]
    expect send("reader", "GET a\n") == "OK 3\nold\n"
    expect listing("reader", "EXPORTS\n") == ["1 open limit=1"]
  })
}
