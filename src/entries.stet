// What a part is made of. An entry says what happened to one record between two revisions.
//
// An entry's bytes are a header line and, unless it's a deletion, the body and a line ending. Parts
// are built from this format each time they're fetched, so changing it would change the parts of
// every open export.
import codec
import ./history { Version }
import ./records { RecordKey }

pub type Change = added(Version) | edited(Version) | deleted
pub data Entry { key: RecordKey, change: Change }

// Returns none if there's nothing to tell the customer.
pub fn change_between(before: Version?, after: Version?) -> Change? {
  // **Changes are exact.** Applied to the earlier version, the change gives the later one.
  claim match result {
    none => after == before
    some(:added(version)) => before is none and after == version
    some(:edited(version)) => before is not none and before != after and after == version
    some(:deleted) => before is not none and after is none
  }

  if before == after { return none }
  version = after else return :deleted
  if before is none { :added(version) } else { :edited(version) }
}

// The version whose body follows the header.
pub fn Entry.version(self) -> Version? {
  match @change {
    :added(version) | :edited(version) => version
    :deleted => none
  }
}

pub fn Entry.header(self) -> Text {
  claim result.bytes == @header_line()

  match @change {
    :added(version) => "ADD {@key} {version.size} {codec.hex(version.checksum)}\n"
    :edited(version) => "EDIT {@key} {version.size} {codec.hex(version.checksum)}\n"
    :deleted => "DELETE {@key}\n"
  }
}

// How many bytes the entry takes in a part.
pub fn Entry.size(self) -> Int {
  claim result == @byte_count()

  @header().size + if @version() is some(version) { version.size + 1 } else { 0 }
}

// ## Terms for claims

// The header as README.md gives it.
pub spec fn Entry.header_line(self) -> List<u8> {
  opaque

  claim result.size > 0

  match @change {
    :added(version) => "ADD ".bytes + @key.bytes + size_and_checksum(version) + ['\n']
    :edited(version) => "EDIT ".bytes + @key.bytes + size_and_checksum(version) + ['\n']
    :deleted => "DELETE ".bytes + @key.bytes + ['\n']
  }
}

spec fn size_and_checksum(version: Version) -> List<u8> {
  " ".bytes + signed_decimal(version.size) + " ".bytes + codec.hex_of(version.checksum)
}

pub spec fn Entry.byte_count(self) -> Int {
  opaque

  claim result > 0

  @header_line().size + if @version() is some(version) { version.size + 1 } else { 0 }
}

pub spec fn total_size(run: [Entry]) -> Int { run.sum(entry => entry.byte_count()) }

// How many more records a customer has once they've applied these entries.
pub spec fn records_gained(run: [Entry]) -> Int {
  run.count(entry => entry.change is :added(_)) - run.count(entry => entry.change is :deleted)
}

pub spec fn header_lines(run: [Entry]) -> List<u8> { run.flat_map(entry => entry.header_line()) }

// No key comes twice in such a run.
pub spec fn is_in_key_order(run: [Entry]) -> Bool {
  every i in 0..run.size {
    every j in 0..i { run[j].key < run[i].key }
  }
}

// The index that an entry with this key has, or would have, in a run that's in key order.
pub spec fn index_of(run: [Entry], key: RecordKey) -> Int {
  opaque

  claim 0 <= result <= run.size
  claim if is_in_key_order(run) {
    every i in 0..run.size { (i < result) == (run[i].key < key) }
  }

  run.find_where(entry => entry.key >= key) else run.size
}

// How many entries are done when a job is to go on at `next_key`, which is none at the end.
pub spec fn count_done(run: [Entry], next_key: RecordKey?) -> Int {
  if next_key is some(key) { index_of(run, key) } else { run.size }
}

pub spec fn is_between(key: RecordKey, start: RecordKey, end: RecordKey?) -> Bool {
  key >= start and if end is some(limit) { key < limit } else { true }
}

pub proof fn same_entries_are_one_run(a: [Entry], b: [Entry]) {
  require is_in_key_order(a), is_in_key_order(b)
  require every entry in a {
    any other in b { identical(other, entry) }
  }

  require every entry in b {
    any other in a { identical(other, entry) }
  }

  claim identical(a, b)
}

pub proof fn key_gives_index(all: [Entry], at: Int) {
  require is_in_key_order(all), 0 <= at < all.size
  claim index_of(all, all[at].key) == at
}
