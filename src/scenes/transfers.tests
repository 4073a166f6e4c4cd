// Large and slow transfers: their turns, their timeouts and what cuts them off.
import tasks
import server/scenarios { checkpoint, close, send_sigterm, wait, write_bytes }
import ../helpers { checksum, entry }
import ../main { with_server }
import ./client { expect_replies, framed, put, send, sign_in }

with scenarios

const largest_put = "PUT film 4194304\n"

// Sends a byte of each connection's body every 20 seconds.
fn trickle(connections: [Text], byte_count: Int) {
  for _ in 0..byte_count {
    for connection in connections { expect write_bytes(connection, "x", 0s).bytes().is_empty() }
    wait(20s)
  }
}

fn finish_largest_put(connection: Str, bytes_sent: Int) -> Text {
  send(connection, "{"x".repeat((4 << 20) - bytes_sent)}\n")
}

// Takes all of ann's turns for uploads, and returns the connections that have them.
fn begin_four_uploads() -> List<Text> {
  connections = List.filled_by(4, at => "upload {at}")
  for connection in connections {
    sign_in(connection)
    expect write_bytes(connection, largest_put, 0.1s).bytes().is_empty()
  }

  connections
}

// Sends the request, and then reads nothing for that long. Returns none if that gets it cut off.
fn reply_after_pause(request: Str, pause: Duration) -> Text? {
  sign_in("slow")
  beginning = write_bytes("slow", request, 0s).bytes()
  wait(pause)
  rest = write_bytes("slow", "", 10s)
  close("slow")
  if rest.is_closed() { none } else { (beginning + rest.bytes()).utf8_lossy() }
}

// Begins an export of three records in one part, which takes several pieces. Returns that part.
fn export_large_part() -> Text {
  body = "x".repeat(300_000)
  sign_in("ann")
  for key in ["a", "b", "c"] { put("ann", key, body) }
  expect send("ann", "EXPORT 1000000\n") == "OK 1 1\n"
  ["a", "b", "c"].map(key => entry("ADD", key, body)).join("")
}

// Sends the request while a slow client is partway through that export's part.
fn expect_download_is_cut_off_by(request: Str, id: Int, part: Str) {
  sign_in("slow")
  beginning = write_bytes("slow", "FETCH {id} 1\n", 0s)
  wait(1s)  // The server sends until the client's buffer is full.
  expect send("ann", "{request}\n") == "OK\n"
  rest = write_bytes("slow", "", 10s)

  received = beginning.bytes() + rest.bytes()
  expect rest.is_closed() and 300_000 < received.size < part.size
  expect framed(part).bytes.starts_with(received)
}

test "an upload's five minutes begin when its turn comes" {
  is_in_time = each(true, false)
  with_server(() => {
    ahead = begin_four_uploads()
    sign_in("late")
    expect write_bytes("late", largest_put, 0.1s).bytes().is_empty()
    trickle(ahead + ["late"], 12)
    for connection in ahead { expect finish_largest_put(connection, 12) == "OK\n" }

    trickle(["late"], 14)
    if is_in_time {
      expect finish_largest_put("late", 26) == "OK\n"
    } else {
      trickle(["late"], 1)
      expect write_bytes("late", "", 5s).is_closed()
    }
  })
}

test "an upload can't pause for over 30 seconds, before its body or in it" {
  (header, body) = (each("PUT note 5\n", largest_put), each("", "x"))
  with_server(() => {
    sign_in("ann")
    expect not write_bytes("ann", header + body, 29s).is_closed()
    expect write_bytes("ann", "", 3s).is_closed()
  })
}

test "a shutdown waits for an upload that has begun" {
  (size, sent) = each((5, 0), (5, 1), (200_000, 0), (200_000, 1))
  with_server(() => {
    sign_in("ann")
    expect write_bytes("ann", "PUT a {size}\n{"x".repeat(sent)}", 1s).bytes().is_empty()
    (_, reply) = tasks.all(
      () => send_sigterm(),
      () => {
        wait(1s)
        expect write_bytes("ann", "x", 1s).bytes().is_empty()
        send("ann", "{"x".repeat(size - sent - 1)}\n")
      },
    )

    expect reply == "OK\n"
  })
}

test "uploads that are waiting hold up no download, small upload or other account" {
  with_server(() => {
    body = "x".repeat(200_000)
    for (connection, owner) in [("ann", "ann"), ("anna", "anna")] { sign_in(connection, owner) }
    put("ann", "a", body)
    trickle(begin_four_uploads(), 1)

    put("anna", "a", body)
    put("ann", "b", "small")
    expect send("ann", "GET a\n") == "{framed(body)}\n"
    expect send("ann", "EXPORT 1\nFETCH 1 1\n") == "OK 1 2\n{framed(entry("ADD", "a", body))}"
  })
}

test "an upload of 128 KiB needs no turn, and one more byte waits for one" {
  with_server(() => {
    for at in 0..4 {
      sign_in("k{at}")
      expect write_bytes("k{at}", "PUT k{at} 4194304\nx", 0.1s).bytes().is_empty()
    }

    sign_in("fifth")
    put("fifth", "a", "x".repeat(131_072))

    // The write only returns once the server has read the body, so k0 is closed meanwhile.
    began = checkpoint().at
    (waited_ms, _) = tasks.all(
      () => {
        put("fifth", "b", "x".repeat(131_073))
        checkpoint().at - began
      },
      () => {
        wait(2s)
        close("k0")
      },
    )

    expect 2_000 <= waited_ms < 3_000
    expect send("fifth", "GET k0\n") == "ERR missing\n"
  })
}

test "a GET that has waited for its turn gives the record as it then is" {
  with_server(() => {
    (largest, larger) = ("x".repeat(4 << 20), "y".repeat(300_000))
    for connection in ["ann", "late"] { sign_in(connection) }
    put("ann", "film", largest)
    put("ann", "note", "x".repeat(200_000))
    for at in 0..4 {
      sign_in("stuck {at}")
      _ = write_bytes("stuck {at}", "GET film\n", 0s)
    }

    wait(1s)
    expect send("late", "GET note\n") == ""
    put("ann", "note", larger)
    close("stuck 0")
    expect send("late", "") == "{framed(larger)}\n"
  })
}

test "a download survives four minutes without progress, and after twelve can be resumed" {
  with_server(() => {
    body = "x".repeat(600_000)
    part = entry("ADD", "a", body)
    sign_in("ann")
    put("ann", "a", body)
    expect send("ann", "EXPORT 1\n") == "OK 1 1\n"

    expect reply_after_pause("FETCH 1 1\n", 4m) == framed(part)
    expect reply_after_pause("FETCH 1 1\n", 12m) is none
    expect reply_after_pause("FETCH 1 1 60000\n", 0s) == framed(part[60_000..])
  })
}

test "every long reply is cut off after five minutes without progress, and no sooner" {
  with_server(() => {
    sign_in("ann")
    put("ann", "!", "x".repeat(200_000))
    for at in 0..800 { put("ann", "{at}", "") }
    expect send("ann", "EXPORT 1\n") == "OK 1 801\n"

    requests: List<Text> = ["GET !\n", "FETCH 1 1\n", "MANIFEST 1\n", "PENDING 1\n".repeat(40)]
    for request in requests {
      whole = reply_after_pause(request, 0s) else panic("it's cut off at once")
      expect reply_after_pause(request, 5m - 2s) == whole
      expect reply_after_pause(request, 5m + 30s) is none
    }
  })
}

test "a download that's dropped partway is cut off, with no error line among its bytes" {
  with_server(() => expect_download_is_cut_off_by("DROP 1", 1, export_large_part()))
}

test "ERASE cuts off a download of any export, with no error line among its bytes" {
  id = each(1, 2)
  with_server(() => {
    part = export_large_part()
    expect_replies("ann", [
      ("EXPORT 1000000", "OK 2 1"),
      ("LEAVE 1", "OK 0"),
      ("GOT 1 1 {checksum(part)}", "OK"),
    ])

    expect_download_is_cut_off_by("ERASE 1", id, part)
  })
}
