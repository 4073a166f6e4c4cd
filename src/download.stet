// Builds a part from the versions that its export has pinned. It's built a piece at a time, so a
// part can be far larger than memory.
import sha256 { Sha256 }
import ./entries { Entry }
import ./export { ExportId, PartNumber, Section }
import ./planner { Part }
import ./records { RecordKey }
import ./rejection { Rejection }
import ./state { State }

// A piece ends with the entry that takes it to this size.
const piece_size = 256 << 10

pub type Download {
  owner: Text,
  id: ExportId,
  section: Section,
  part: Part,
  offset: Int,  // The client already has the bytes before this.
  next_key: RecordKey?,
  position: Int = 0,  // Where the next entry begins in the part.
  header_hash: Sha256 = Sha256.new(),
}

pub fn start(state: State, owner: Str, id: ExportId, number: PartNumber, offset: Int) -> Download {
  section = state.export(owner, id).section_of(number)
  part = state.part(owner, id, number)
  if not (0 <= offset <= part.contents.size) { fail Rejection.offset }
  Download { owner, id, section, part, offset, next_key: part.contents.first_key }
}

// How many bytes are still to be sent.
pub fn Download.remaining(self) -> Int { @part.contents.size - max(@offset, @position) }

// Roughly the most that the next piece can hold.
pub fn Download.max_piece_size(self) -> Int {
  min(@remaining(), piece_size + records.max_body_size)
}

// The piece is empty if this batch of records had nothing to send.
pub fn Download.next_piece(edit self, state: State, batch_size: Int) -> List<u8> {
  require @remaining() > 0

  // Once it's dropped, nothing keeps the versions that are read here.
  _ = state.export(@owner, @id)
  start_key = @next_key else panic("the account has fewer entries than were planned")
  piece_end = max(@offset, @position) + min(@remaining(), piece_size)
  batch = state.scan(@owner, @section, start_key, batch_size, enough_bytes: piece_end - @position)
  @next_key = batch.next_key

  var piece = List<u8>()
  for entry in batch.entries { @write(state, entry, edit piece) }

  // The last piece is held back if the part has come out differently, so it can't look complete.
  if @remaining() <= 0 and @header_hash.digest() != @part.checksum {
    panic("a part doesn't match its planned checksum")
  }

  piece
}

// Adds whatever the client lacks of an entry. The body isn't read if it has all of it.
fn Download.write(edit self, state: State, entry: Entry, edit piece: List<u8>) {
  header = entry.header()
  already_sent = max(@offset - @position, 0)
  @header_hash.add(header)
  @position += entry.size()
  if @position <= @offset { return }

  bytes = match entry.version() {
    some(version) => concat([header, state.body(@owner, version), "\n"])
    none => header.into_bytes()
  }

  piece.extend(bytes[already_sent..])
}
