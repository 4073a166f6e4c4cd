// Small accounts and writes that scenes in several files use.
import ./client { expect_replies, put, records, send, send_until, sign_in }

// ## An export of two records

// The checksums of parts that add a as x, add b as y, and edit a to z.
pub const adds_a = "247379cbb70d893d31381e788d30d771a097883b45afddd1e68a2df319bf5898"
pub const adds_b = "8ced8e24ebf8d5175643def9e49c98d96169a85e15174202196976c0a4a85f79"
pub const edits_a = "7efd16ab8af0337175ad2a94fdcc7ab451f00bc89b5a64d1110da6be4ae71d8f"

// Signs in, on a connection with the account's name, and exports two records in two parts.
pub fn export_a_and_b(owner: Str = "ann") {
  sign_in(owner, owner)
  put(owner, "a", "x")
  put(owner, "b", "y")
  expect send(owner, "EXPORT 1\n") == "OK 1 2\n"
}

// Takes the export from `export_a_and_b` to where it only needs ERASE.
pub fn get_ready_to_erase() {
  expect_replies("ann", [
    ("LEAVE 1", "OK 0"),
    ("GOT 1 1 {adds_a}", "OK"),
    ("GOT 1 2 {adds_b}", "OK"),
  ])
}

// ## Writes to an account in which a and b are both "old"

pub const racing_writes = "PUT a 3\nnew\nDELETE b\nPUT c 3\nnew\n"

// Waits for all three replies, however far apart they come.
pub fn send_racing_writes(connection: Str) -> Text {
  send_until(connection, racing_writes, "OK\nOK\nOK\n")
}

// The account before `racing_writes`, and after each of them in turn.
pub fn racing_moments() -> List<Map<Text, Text>> {
  [
    records([("a", "old"), ("b", "old")]),
    records([("a", "new"), ("b", "old")]),
    records([("a", "new")]),
    records([("a", "new"), ("c", "new")]),
  ]
}
