// These tests run the real main on a simulated network, disk and clock. Those here are about
// connections, and src/scenes has a file for each other subject.
import server/scenarios { checkpoint, close, send_sigterm, set_disk_fault, wait, write_bytes }
import ./scenes/client { expect_closed_with, listing, put, send, sign_in, token_of }
import ./scenes/samples { adds_a }

with scenarios

pub fn with_server(scenario: fn()) {
  tokens = ["an", "ann", "anna"].map(owner => "{owner}:{token_of(owner)}").join(",")
  scenarios.run(main, settings: ["--listen", "127.0.0.1:8090", "TOKENS={tokens}"], scenario)
}

test "nothing is run without a valid token" {
  with_server(() => {
    for first_line in ["GET note", "AUTH", "AUTH ", "AUTH ann", "AUTH {token_of("bob")}"] {
      expect_closed_with("ERR denied", "stranger", "{first_line}\nGET note")
    }
  })
}

test "an account can have 100 connections, and gets one back however it ends" {
  with_server(() => {
    for at in 0..100 { sign_in("ann {at}") }
    expect_closed_with("ERR busy", "extra", "AUTH {token_of("ann")}\nPUT note 1\nx")
    sign_in("anna", "anna")

    close("ann 0")
    expect send("ann 1", "HELLO\n") == "ERR bad\n"
    for at in 100..102 { sign_in("ann {at}") }
    expect send("ann 99", "GET note\n") == "ERR missing\n"

    wait(6m)  // They're closed for being idle.
    for at in 200..300 { sign_in("ann {at}") }
  })
}

test "a malformed request closes the connection, and what follows it isn't run" {
  with_server(() => {
    for request in [
      "HELLO",
      "",
      "GET",
      "GET é",
      "GET {"k".repeat(257)}",
      "GET {"k".repeat(2_000)}",
      "EXPORT 0",
      "PUT note -1",
      "PUT note 4194305",
      "PUT note 99999999999999999999",
      "PUT note 2\nlonger",
      "GOT 1 1",
      "GOT 1 1 abc",
      "GOT 1 1 {adds_a[2..]}",
      "GOT 1 1 {adds_a}00",
      "GOT 1 1 {adds_a.upper_ascii()}",
      "GOT 1 1 {"g".repeat(64)}",
    ] {
      sign_in("stranger")
      expect_closed_with("ERR bad", "stranger", "{request}\nPUT note 1\nx")
    }

    sign_in("client")
    expect send("client", "GET note\n") == "ERR missing\n"
  })
}

test "a number may have leading zeros, but no sign and no more than 63 bits" {
  with_server(() => {
    sign_in("ann")
    expect send("ann", "EXPORT 0100\nEXPORT 9223372036854775807\n") == "OK 1 0\nOK 2 0\n"
    expect listing("ann", "EXPORTS\n") == ["1 open limit=100", "2 open limit=9223372036854775807"]
    expect send("ann", "CLOSE 01\n") == "OK 0\n"
    expect_closed_with("ERR bad", "ann", "EXPORT 9223372036854775808")
    sign_in("other")
    expect_closed_with("ERR bad", "other", "EXPORT +5")
  })
}

test "a shutdown doesn't wait for an idle client" {
  with_server(() => {
    sign_in("client")
    put("client", "note", "x")
    since = checkpoint()
    send_sigterm()
    expect since.exit_codes() == [0]
    expect checkpoint().at - since.at < 1000
  })
}

test "writes that are sent together are each confirmed once they're on disk" {
  with_server(() => {
    sign_in("ann")
    set_disk_fault(:slow(1s))
    expect write_bytes("ann", "PUT a 0\n\n".repeat(20), 1.5s).bytes() == "OK\n"
    expect write_bytes("ann", "", 1.5s).bytes() == "OK\n"
  })
}

test "no reply waits for the request after it" {
  reads = [
    "GET a", "GET nothing", "EXPORTS", "MANIFEST 1", "FETCH 1 1", "FETCH 1 1 999", "PENDING 1",
  ]
  writes = ["PUT a 1\nx", "DELETE a", "EXPORT 1", "CLOSE 1", "DROP 1", "STAY"]
  request = each(reads[..] + writes[..])
  with_server(() => {
    sign_in("ann")
    put("ann", "a", "old")
    expect send("ann", "EXPORT 1\n") == "OK 1 1\n"

    set_disk_fault(:slow(1s))
    reply = send("ann", "{request}\nPUT slow 0\n\n")
    expect reply.ends_with("\n") and send("ann", "") == "OK\n"
  })
}
