// Exports of one folder.
import server/scenarios { wait }
import ../helpers { checksum, entry }
import ../main { with_server }
import ./client {
  expect_closed_with, expect_replies, listing, put, restart_after, send, sign_in, sign_in_again,
}

with scenarios

// The checksums of a part that adds mail/a and mail/b, and of the supplement to `change_mail`.
const adds_mail = "de666096fbda02f0d746508fbfcf53321481502c2f6140227ecbb422e0c2cdb2"
const changes_mail = "37d7b4475e5f63d2475f6efee236f5ee3942bd03f744bb6b90d637c17e6039eb"

const six_records: List<(Text, Text)> = [
  ("Mail/c", "q"),
  ("mail", "m"),
  ("mail/a", "x"),
  ("mail/b", "y"),
  ("mail0", "n"),
  ("photo/a", "p"),
]

fn with_six_records(scenario: fn()) {
  with_server(() => {
    sign_in("ann")
    for (key, body) in six_records { put("ann", key, body) }
    scenario()
  })
}

fn additions(pairs: [(Text, Text)]) -> Text {
  pairs.map(((key, body)) => entry("ADD", key, body)).join("")
}

fn change_mail() {
  put("ann", "mail/a", "z")
  for key in ["mail/c", "mail/d", "photo/b"] { put("ann", key, "w") }
  expect_replies("ann", [("DELETE mail/b", "OK"), ("DELETE mail0", "OK")])
}

test "an export of one folder has its records, and then a supplement of its changes" {
  with_six_records(() => {
    snapshot = "OK 160\n" + additions([("mail/a", "x"), ("mail/b", "y")])
    snapshot_lines: List<Text> = [
      "snapshot records=2 parts=1 prefix=mail/",
      "part 1 bytes=160 added=2 edited=0 deleted=0 checksum={adds_mail}",
    ]

    expect send("ann", "EXPORT 1000 mail/\n") == "OK 1 1\n"
    expect send("ann", "FETCH 1 1\n") == snapshot
    expect listing("ann", "MANIFEST 1\n") == snapshot_lines

    change_mail()
    expect send("ann", "CLOSE 1\n") == "OK 1\n"
    expect send("ann", "FETCH 1 2\n")
      == "OK 255\n{entry("EDIT", "mail/a", "z")}DELETE mail/b\n"
        + additions([("mail/c", "w"), ("mail/d", "w")])
    expect listing("ann", "MANIFEST 1\n")
      == snapshot_lines + [
        "supplement records=3 parts=1 prefix=mail/",
        "part 2 bytes=255 added=2 edited=1 deleted=1 checksum={changes_mail}",
      ]

    expect send("ann", "FETCH 1 1\n") == snapshot
  })
}

test "a prefix is compared byte for byte, and its export counts toward the eight" {
  with_six_records(() => expect_replies("ann", [
    ("EXPORT 160 mail/", "OK 1 1"),
    ("EXPORT 159 mail/", "OK 2 2"),
    ("EXPORT 1 mail", "OK 3 4"),
    ("EXPORT 1 mail/a", "OK 4 1"),
    ("EXPORT 1 mail/*", "OK 5 0"),
    ("EXPORT 1 Mail", "OK 6 1"),
    ("EXPORT 1", "OK 7 6"),
    ("EXPORT 1 ~", "OK 8 0"),
    ("EXPORT 1 mail/", "ERR quota"),
  ]))
}

test "an empty folder has no snapshot parts, and a quiet one has no supplement parts" {
  with_six_records(() => {
    expect_replies("ann", [("EXPORT 1000 notes/", "OK 1 0"), ("EXPORT 1000 photo/", "OK 2 1")])
    put("ann", "notes/a", "x")
    part = entry("ADD", "notes/a", "x")
    expect send("ann", "CLOSE 1\nFETCH 1 1\n") == "OK 1\nOK 81\n{part}"
    expect listing("ann", "MANIFEST 1\n") == [
      "snapshot records=0 parts=0 prefix=notes/",
      "supplement records=1 parts=1 prefix=notes/",
      "part 1 bytes=81 added=1 edited=0 deleted=0 checksum={checksum(part)}",
    ]

    expect send("ann", "CLOSE 2\n") == "OK 0\n"
  })
}

test "a folder's export survives a crash and takes receipts, beside one of the whole account" {
  with_six_records(() => {
    expect_replies("ann", [
      ("EXPORT 1000 mail/", "OK 1 1"),
      ("EXPORT 1000", "OK 2 1"),
      ("DELETE mail/b", "OK"),
    ])

    restart_after(:kill)
    sign_in_again("ann")
    expect listing("ann", "EXPORTS\n") == ["1 open limit=1000 prefix=mail/", "2 open limit=1000"]
    expect_replies("ann", [
      ("FETCH 1 1 158", "OK 2\ny"),
      ("PENDING 1", "OK 1\n1"),
      ("GOT 1 1 {adds_mail}", "OK"),
      ("PENDING 1", "OK 0"),
      ("DROP 1", "OK"),
    ])

    wait(2s)  // for the sweep
    expect send("ann", "FETCH 2 1\n") == "OK 478\n{additions(six_records)}"
  })
}

test "a malformed prefix closes the connection, and begins no export" {
  with_six_records(() => {
    for words in ["1000 ", "1000 my mail", "1000 é", "0 mail/", "1000 {"k".repeat(257)}"] {
      sign_in("stranger")
      expect_closed_with("ERR bad", "stranger", "EXPORT {words}")
    }

    expect send("ann", "EXPORT 1000 {"k".repeat(256)}\n") == "OK 1 0\n"
  })
}

test "a folder's export can't be used to leave, and trying neither closes it nor freezes" {
  with_six_records(() => {
    expect_replies("ann", [("EXPORT 1000 mail/", "OK 1 1"), ("LEAVE 1", "ERR partial")])
    expect listing("ann", "EXPORTS\n") == ["1 open limit=1000 prefix=mail/"]
    change_mail()
    expect_replies("ann", [
      ("CLOSE 1", "OK 1"),
      ("GOT 1 1 {adds_mail}", "OK"),
      ("GOT 1 2 {changes_mail}", "OK"),
      ("LEAVE 1", "ERR partial"),
      ("ERASE 1", "ERR order"),
      ("EXPORT 1000", "OK 2 1"),
      ("LEAVE 2", "OK 0"),
      ("LEAVE 1", "ERR frozen"),
      ("ERASE 1", "ERR order"),
      ("ERASE 2", "ERR pending"),
      ("GET photo/a", "OK 1\np"),
    ])
  })
}

test "a write outside the folder makes its export stale, which comes ahead of ERR partial" {
  with_server(() => {
    sign_in("ann")
    expect_replies("ann", [
      ("PUT mail/a 1\nx", "OK"),
      ("EXPORT 1000 mail/", "OK 1 1"),
      ("CLOSE 1", "OK 0"),
      ("LEAVE 1", "ERR partial"),
      ("PUT photo/a 1\np", "OK"),
      ("LEAVE 1", "ERR stale"),
      ("PUT photo/b 1\np", "OK"),
    ])
  })
}
