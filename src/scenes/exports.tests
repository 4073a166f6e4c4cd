// An export's life, from EXPORT to DROP.
import server/scenarios
import ../helpers { checksum, entry }
import ../main { with_server }
import ./client { expect_replies, framed, listing, put, restart_after, send, sign_in }

with scenarios

test "an export is listed after a power failure, and only to its owner" {
  with_server(() => {
    sign_in("before")
    expect send("before", "EXPORTS\nEXPORT 100\n") == "OK 0\nOK 1 0\n"

    restart_after(:power_loss)
    sign_in("after")
    listing = send("after", "EXPORTS\n")
    expect listing.starts_with("OK 1\n1 open time=") and listing.ends_with(" limit=100\n")
    sign_in("anna", "anna")
    expect send("anna", "EXPORTS\n") == "OK 0\n"
  })
}

test "a part is the same after edits and a power failure, and can be resumed" {
  with_server(() => {
    sign_in("before")
    for key in ["a", "b", "c"] { put("before", key, "old {key}") }
    expect send("before", "EXPORT 160\n") == "OK 1 2\n"
    first = entry("ADD", "a", "old a") + entry("ADD", "b", "old b")
    expect send("before", "FETCH 1 1\n") == framed(first)
    put("before", "b", "new")
    expect send("before", "DELETE c\n") == "OK\n"

    restart_after(:power_loss)
    sign_in("after")
    expect send("after", "FETCH 1 2\n") == framed(entry("ADD", "c", "old c"))
    expect send("after", "FETCH 1 1\n") == framed(first)
    expect send("after", "FETCH 1 1 100\n") == framed(first[100..])
    expect send("after", "FETCH 1 1 158\nFETCH 1 1 159\n") == "OK 0\nERR offset\n"
    expect send("after", "FETCH 1 3\nFETCH 2 1\n") == "ERR missing\nERR missing\n"

    sign_in("anna", "anna")
    expect send("anna", "FETCH 1 1\n") == "ERR missing\n"
  })
}

test "the manifest has each part's size, counts and checksum" {
  with_server(() => {
    sign_in("ann")
    for key in ["a", "b", "c"] { put("ann", key, "old {key}") }
    expect send("ann", "EXPORT 160\n") == "OK 1 2\n"
    put("ann", "d", "late")

    first = entry("ADD", "a", "old a") + entry("ADD", "b", "old b")
    expect listing("ann", "MANIFEST 1\n") == [
      "snapshot records=3 parts=2",
      "part 1 bytes=158 added=2 edited=0 deleted=0 checksum={checksum(first)}",
      "part 2 bytes=79 added=1 edited=0 deleted=0 checksum={checksum(entry("ADD", "c", "old c"))}",
    ]

    sign_in("anna", "anna")
    expect send("anna", "MANIFEST 1\nEXPORT 1\n") == "ERR missing\nOK 1 0\n"
    expect listing("anna", "MANIFEST 1\n") == ["snapshot records=0 parts=0"]
  })
}

test "closing adds the supplement to the manifest, and closing again changes nothing" {
  with_server(() => {
    sign_in("ann")
    for key in ["a", "b"] { put("ann", key, "old") }
    expect send("ann", "EXPORT 1000\nDELETE a\n") == "OK 1 1\nOK\n"
    put("ann", "b", "new")
    sign_in("anna", "anna")
    expect send("anna", "CLOSE 1\n") == "ERR missing\n"
    expect send("ann", "FETCH 1 2\nCLOSE 1\n") == "ERR missing\nOK 1\n"
    put("ann", "b", "too late")
    expect send("ann", "CLOSE 1\n") == "OK 1\n"

    snapshot = entry("ADD", "a", "old") + entry("ADD", "b", "old")
    supplement = "DELETE a\n" + entry("EDIT", "b", "new")
    expect send("ann", "FETCH 1 2\nFETCH 1 1\n") == framed(supplement) + framed(snapshot)
    expect listing("ann", "EXPORTS\n") == ["1 closed limit=1000"]
    expect listing("ann", "MANIFEST 1\n") == [
      "snapshot records=2 parts=1",
      "part 1 bytes=154 added=2 edited=0 deleted=0 checksum={checksum(snapshot)}",
      "supplement records=1 parts=1",
      "part 2 bytes=87 added=0 edited=1 deleted=1 checksum={checksum(supplement)}",
    ]
  })
}

test "a dropped export is gone, and is swept in the background to make room for another" {
  with_server(() => {
    sign_in("ann")
    put("ann", "a", "old")
    for id in 1..=8 { expect send("ann", "EXPORT 1\n") == "OK {id} 1\n" }
    expect send("ann", "EXPORT 1\n") == "ERR quota\n"
    sign_in("anna", "anna")
    expect send("anna", "DROP 1\n") == "ERR missing\n"

    expect send("ann", "DROP 1\n") == "OK\n"
    for request in ["FETCH 1 1", "MANIFEST 1", "CLOSE 1", "DROP 1", "PENDING 1"] {
      expect send("ann", "{request}\n") == "ERR missing\n"
    }

    expect send("ann", "EXPORT 1\n") == "OK 9 1\n"
  })
}

test "a body that looks like a header isn't taken for one" {
  with_server(() => {
    sign_in("ann")
    put("ann", "a", "DELETE b\n")
    put("ann", "b", "")
    part = entry("ADD", "a", "DELETE b\n") + entry("ADD", "b", "")
    expect send("ann", "EXPORT 1000\nFETCH 1 1\n") == "OK 1 1\nOK 157\n{part}"

    digest = "dfe84ca59c428c4456b107839bbec4d9cc911c42078caee0b02b7e1e157a73b4"
    expect listing("ann", "MANIFEST 1\n")[1]
      == "part 1 bytes=157 added=2 edited=0 deleted=0 checksum={digest}"
    expect send("ann", "FETCH 1 1 73\n") == "OK 84\nDELETE b\n\n{entry("ADD", "b", "")}"
  })
}

test "the largest entry fits a limit of 4,194,640, and can be resumed up to its end" {
  with_server(() => {
    (key, size) = ("k".repeat(256), 4 << 20)
    body = "0123456".repeat(size.ceil_div(7)).first_bytes(size)  // No two chunks are alike.
    sign_in("ann")
    put("ann", key, body)
    expect send("ann", "EXPORT 4194640\n") == "OK 1 1\n"
    put("ann", key, body)
    expect send("ann", "CLOSE 1\n") == "OK 1\n"

    expect send("ann", "FETCH 1 1\n") == "OK 4194639\n{entry("ADD", key, body)}"
    expect send("ann", "FETCH 1 2\n") == "OK 4194640\n{entry("EDIT", key, body)}"
    expect send("ann", "FETCH 1 2 524623\n") == "OK 3670017\n{body[524_288..]}\n"
    expect_replies("ann", [
      ("FETCH 1 2 4194639", "OK 1\n"),
      ("FETCH 1 2 4194640", "OK 0"),
      ("FETCH 1 2 4194641", "ERR offset"),
    ])
  })
}
