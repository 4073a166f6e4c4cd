// A small account that many scenes begin with.
import ./client { expect_replies, put, send, sign_in }

// The checksums of parts that add a as x, add b as y, and edit a to z.
pub const adds_a = "247379cbb70d893d31381e788d30d771a097883b45afddd1e68a2df319bf5898"
pub const adds_b = "8ced8e24ebf8d5175643def9e49c98d96169a85e15174202196976c0a4a85f79"
pub const edits_a = "7efd16ab8af0337175ad2a94fdcc7ab451f00bc89b5a64d1110da6be4ae71d8f"

// Signs in, on a connection with the account's name, and exports two records in two parts.
pub fn export_a_and_b(owner: Str = "ann") {
  sign_in(owner, owner)
  put(owner, "a", "x")
  put(owner, "b", "y")
  expect send(owner, "EXPORT 1\n") == "OK 1 2\n"
}

// Takes the export from `export_a_and_b` to where it only needs ERASE.
pub fn get_ready_to_erase() {
  expect_replies("ann", [
    ("LEAVE 1", "OK 0"),
    ("GOT 1 1 {adds_a}", "OK"),
    ("GOT 1 2 {adds_b}", "OK"),
  ])
}
