const first = Version { written: 1, size: 5, checksum: [0xab; 32] }
const second = Version { written: 2, size: 0, checksum: [0x01; 32] }

test "a change is an addition, an edit, a deletion or nothing" {
  expect change_between(none, none) is none
  expect change_between(first, first) is none
  expect change_between(none, first) == :added(first)
  expect change_between(first, second) == :edited(second)
  expect change_between(first, none) == :deleted
}

test "an entry's size counts its header, its body and the body's line ending" {
  added = Entry { key: "a", change: :added(first) }
  expect added.header() == "ADD a 5 {"ab".repeat(32)}\n" and added.size() == 79

  edited = Entry { key: "a", change: :edited(second) }
  expect edited.header() == "EDIT a 0 {"01".repeat(32)}\n" and edited.size() == 75

  deleted = Entry { key: "a", change: :deleted }
  expect deleted.header() == "DELETE a\n" and deleted.size() == 9
}
