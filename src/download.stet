// Builds a part from the versions that its export has pinned. It's built a piece at a time, so a
// part can be far larger than memory.
part download_lemmas

import sha256 { Sha256 }
import ./entries { count_done, Entry, total_size }
import ./export { ExportId, PartNumber, Section }
import ./planner { Part }
import ./records { RecordKey }
import ./rejection { Rejection }
import ./state {
  Batch, bytes_have_planned_size, chunk_size, entries_are_complete, entries_have_bodies,
  saved_part_is_planned, State,
}

// A piece ends with the entry that takes it to this size, or with one chunk of a larger body.
const piece_size = 256 << 10

pub type Download {
  owner: Text,
  id: ExportId,
  section: Section,
  part: Part,
  offset: Int,  // The client already has the bytes before this, which may be inside an entry.
  next_key: RecordKey?,
  position: Int = 0,  // Where the first unfinished entry begins in the part.
  header_hash: Sha256 = Sha256.new(),
}

// Whether it's a download of this part that has got as far as it thinks, and so can go on.
pub spec fn Download.is_of(
  self,
  state: State,
  owner: Str,
  id: ExportId,
  number: PartNumber,
) -> Bool {
  export = state.exports.row((owner, id)) else return false
  @owner == owner
    and @id == id
    and identical(state.parts.row((owner, id, number)), some(@part))
    and @section.scope() == export.section_of(number).scope()
    and @has_place_in(@all_entries(state))
}

spec fn Download.all_entries(self, state: State) -> List<Entry> {
  state.entries_between(@owner, @section.scope())
}

// Whether `next_key` and `position` are the same place in the part.
spec fn Download.has_place_in(self, all: [Entry]) -> Bool {
  (first, done, end) =
    (@part.contents.start(all), count_done(all, @next_key), @part.contents.end(all))
  first <= done <= end <= all.size
    and @position == total_size(all[first..done])
    and @part.contents.size == total_size(all[first..end])
    and 0 <= @offset <= @part.contents.size
}

// How many of the part's bytes the client has.
pub spec fn Download.received(self) -> Int { max(@offset, @position) }

// The bytes from `offset` on, of some that begin at `position` in a part.
spec fn unsent(bytes: [u8], position: Int, offset: Int) -> [u8] {
  bytes[min(max(offset - position, 0), bytes.size)..]
}

pub fn start(state: State, owner: Str, id: ExportId, number: PartNumber, offset: Int) -> Download {
  claim succeeds
    == (state.exports.row((owner, id)) is not none
      and state.parts.row((owner, id, number)) is some(planned)
      and 0 <= offset <= planned.contents.size)
  claim if succeeds and state.is_valid(owner) {
    result.is_of(state, owner, id, number) and result.received() == offset
  }

  section = state.export(owner, id).section_of(number)
  part = state.part(owner, id, number)
  if not (0 <= offset <= part.contents.size) { fail Rejection.offset }
  proof part_lies_in_section(state, owner, id, number)
  Download { owner, id, section, part, offset, next_key: part.contents.first_key }
}

// How many bytes are still to be sent.
pub fn Download.remaining(self) -> Int {
  // So a download ends just when the client has the whole part.
  claim @received() + result == @part.contents.size

  @part.contents.size - max(@offset, @position)
}

// Roughly the most that the next piece can hold.
pub fn Download.max_piece_size(self) -> Int { min(@remaining(), piece_size + chunk_size) }

// The piece is empty if this batch of records had nothing to send.
pub fn Download.next_piece(edit self, state: State, batch_size: Int) -> List<u8> {
  require @remaining() > 0

  // **A part is built as it was planned.** Each piece is its next bytes.
  claim fails == (state.exports.row((@owner, @id)) is none)
  claim every owner: Text, id: ExportId, number: PartNumber {
    if succeeds and state.is_valid(owner) and (old self).is_of(state, owner, id, number) {
      whole = state.part_bytes(owner, id, number)
      @is_of(state, owner, id, number)
        and (old self).received() <= @received() <= whole.size
        and result == whole[(old self).received()..@received()]
    }
  }

  // Once it's dropped, nothing keeps the versions that are read here.
  _ = state.export(@owner, @id)
  start_key = @next_key else panic("the account has fewer entries than were planned")
  piece_end = max(@offset, @position) + min(@remaining(), piece_size)
  batch = state.scan(@owner, @section, start_key, batch_size, enough_bytes: piece_end - @position)
  spec found = batch

  (piece, finished) = @write_all(state, batch.entries)
  @next_key = batch.entries.get(finished)?.key else batch.next_key
  prove if state.has_valid_records(@owner) and (old self).has_place_in(@all_entries(state)) {
    @has_sent(old self, state, piece)
  } by {
    batch_gives_next_bytes(self, old self, state, found, finished, piece)
  }

  // The last piece is held back if the part has come out differently, so it can't look complete.
  if @remaining() <= 0 and @header_hash.digest() != @part.checksum {
    panic("a part doesn't match its planned checksum")
  }

  piece
}

// Returns whatever the client lacks of these entries, up to where one is left unfinished, and how
// many come before that one.
fn Download.write_all(edit self, state: State, batch: [Entry]) -> (List<u8>, Int) {
  claim identical(self, Download {
    ..old self,
    offset: @offset,
    position: @position,
    header_hash: @header_hash,
  })

  claim @has_written(old self, state, batch, result.1, result.0)

  var piece = List<u8>()
  for at, entry in batch {
    invariant @position == old @position + total_size(batch[..at]) and @offset == old @offset
    invariant if state.has_bodies_of(@owner, batch) {
      written = state.run_bytes(@owner, batch[..at])
      @position == old @position + written.size and piece == unsent(written, old @position, @offset)
    }

    if not @write(state, entry, edit piece) { return (piece, at) }
  }

  (piece, batch.size)
}

// Adds the next bytes that the client lacks of an entry, and returns whether that finishes it. The
// body isn't read if the client has all of it.
fn Download.write(edit self, state: State, entry: Entry, edit piece: List<u8>) -> Bool {
  spec whole = state.entry_bytes(old @owner, entry)
  claim if result {
    @position == old @position + entry.byte_count() and @offset == old @offset
  } else {
    @position == old @position and (old self).received() <= @offset < @position + entry.byte_count()
  }

  claim if state.has_bodies_of(@owner, [entry]) {
    end = if result { whole.size } else { @offset - @position }
    whole.size == entry.byte_count()
      and piece == old piece + unsent(whole[..end], old @position, old @offset)
  }

  size = entry.size()
  already_sent = max(@offset - @position, 0)
  if already_sent < size {
    bytes = entry_from(state, @owner, entry, already_sent)
    piece.extend(bytes)
    if already_sent + bytes.size < size {
      @offset = @position + already_sent + bytes.size
      return false
    }
  }

  @header_hash.add(entry.header())
  @position += size
  true
}

// An entry's bytes from `start` on, as far as one chunk of its body goes.
fn entry_from(state: State, owner: Str, entry: Entry, start: Int) -> List<u8> {
  require 0 <= start < entry.size()
  claim if state.has_bodies_of(owner, [entry]) {
    whole = state.entry_bytes(owner, entry)
    start + result.size <= whole.size and result == whole[start..start + result.size]
  }

  header = entry.header()
  version = entry.version() else return copy header.bytes[start..]
  body_start = max(start - header.size, 0)
  body = state.body_from(owner, version, body_start)
  ending = if body_start + body.size == version.size { "\n" } else { "" }
  concat([header.bytes[start - body_start..], body, ending])
}
