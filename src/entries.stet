// What a part is made of. An entry says what happened to one record between two revisions.
//
// An entry's bytes are a header line and, unless it's a deletion, the body and a line ending. Parts
// are built from this format each time they're fetched, so changing it would change the parts of
// every open export.
import codec
import ./history { Version }
import ./records { RecordKey }

pub type Change = added(Version) | edited(Version) | deleted
pub data Entry { key: RecordKey, change: Change }

// Returns none if there's nothing to tell the customer.
pub fn change_between(before: Version?, after: Version?) -> Change? {
  // **Changes are exact.** Applied to the earlier version, the change gives the later one.
  claim match result {
    none => after == before
    some(:added(version)) => before is none and after == version
    some(:edited(version)) => before is not none and before != after and after == version
    some(:deleted) => before is not none and after is none
  }

  if before == after { return none }
  version = after else return :deleted
  if before is none { :added(version) } else { :edited(version) }
}

// The version whose body follows the header.
pub fn Entry.version(self) -> Version? {
  match @change {
    :added(version) | :edited(version) => version
    :deleted => none
  }
}

pub fn Entry.header(self) -> Text {
  match @change {
    :added(version) => "ADD {@key} {version.size} {codec.hex(version.checksum)}\n"
    :edited(version) => "EDIT {@key} {version.size} {codec.hex(version.checksum)}\n"
    :deleted => "DELETE {@key}\n"
  }
}

// How many bytes the entry takes in a part.
pub fn Entry.size(self) -> Int {
  @header().size + if @version() is some(version) { version.size + 1 } else { 0 }
}
