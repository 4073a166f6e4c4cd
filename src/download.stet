// Builds a part from the versions that its export has pinned. It's built a piece at a time, so a
// part can be far larger than memory.
part download_lemmas

import sha256 { Sha256 }
import ./entries { count_done, Entry, total_size }
import ./export { ExportId, PartNumber, Section }
import ./planner { Part }
import ./records { RecordKey }
import ./rejection { Rejection }
import ./state {
  Batch, bytes_have_planned_size, chunk_size, entries_are_complete, entries_have_bodies,
  saved_part_is_planned, State,
}

// A piece ends with the entry that takes it to this size, or with one chunk of a larger body.
const piece_size = 256 << 10

// A download goes through the part's entries from the first, even when it's resumed, to hash their
// headers. It only sends the bytes from `received` on. So `entry_start` is behind `received` while
// it catches up with a resumed download, and while a large record is sent a chunk at a time.
pub type Download {
  owner: Text,
  id: ExportId,
  section: Section,
  part: Part,
  received: Int,  // How many of the part's bytes the client has. At first, it's FETCH's offset.
  next_key: RecordKey?,  // Where to look for the first unfinished entry.
  entry_start: Int = 0,  // Where that entry begins in the part.
  header_hash: Sha256 = Sha256.new(),
}
  claim @entry_start <= @received

// Whether it's a download of this part that has got as far as it thinks, and so can go on.
pub spec fn Download.is_of(
  self,
  state: State,
  owner: Str,
  id: ExportId,
  number: PartNumber,
) -> Bool {
  export = state.exports.row((owner, id)) else return false
  @owner == owner
    and @id == id
    and identical(state.parts.row((owner, id, number)), some(@part))
    and @section.scope() == export.section_of(number).scope()
    and @has_place_in(@all_entries(state))
}

spec fn Download.all_entries(self, state: State) -> List<Entry> {
  state.entries_between(@owner, @section.scope())
}

// Whether `next_key` and `entry_start` are the same place in the part.
spec fn Download.has_place_in(self, all: [Entry]) -> Bool {
  (first, done, end) =
    (@part.contents.start(all), count_done(all, @next_key), @part.contents.end(all))
  first <= done <= end <= all.size
    and @entry_start == total_size(all[first..done])
    and @part.contents.size == total_size(all[first..end])
    and 0 <= @received <= @part.contents.size
}

// What a client lacks of some bytes that begin at `start` in a part, if it has `received` of the
// part.
spec fn unsent(bytes: [u8], start: Int, received: Int) -> [u8] {
  bytes[min(max(received - start, 0), bytes.size)..]
}

pub fn start(state: State, owner: Str, id: ExportId, number: PartNumber, offset: Int) -> Download {
  claim succeeds
    == (state.exports.row((owner, id)) is not none
      and state.parts.row((owner, id, number)) is some(planned)
      and 0 <= offset <= planned.contents.size)
  claim if succeeds and state.is_valid(owner) {
    result.is_of(state, owner, id, number) and result.received == offset
  }

  section = state.export(owner, id).section_of(number)
  part = state.part(owner, id, number)
  if not (0 <= offset <= part.contents.size) { fail Rejection.offset }
  proof part_lies_in_section(state, owner, id, number)
  Download { owner, id, section, part, received: offset, next_key: part.contents.first_key }
}

// How many bytes are still to be sent.
pub fn Download.remaining(self) -> Int {
  // So a download ends just when the client has the whole part.
  claim @received + result == @part.contents.size

  @part.contents.size - @received
}

// Roughly the most that the next piece can hold.
pub fn Download.max_piece_size(self) -> Int { min(@remaining(), piece_size + chunk_size) }

// The piece is empty if this batch of records had nothing to send.
pub fn Download.next_piece(edit self, state: State, batch_size: Int) -> List<u8> {
  require @remaining() > 0

  // **A part is built as it was planned.** Each piece is its next bytes.
  claim fails == (state.exports.row((@owner, @id)) is none)
  claim every owner: Text, id: ExportId, number: PartNumber {
    if succeeds and state.is_valid(owner) and (old self).is_of(state, owner, id, number) {
      whole = state.part_bytes(owner, id, number)
      @is_of(state, owner, id, number)
        and (old self).received <= @received <= whole.size
        and result == whole[(old self).received..@received]
    }
  }

  // Once it's dropped, nothing keeps the versions that are read here.
  _ = state.export(@owner, @id)
  start_key = @next_key else panic("the account has fewer entries than were planned")
  piece_end = @received + min(@remaining(), piece_size)
  batch =
    state.scan(@owner, @section, start_key, batch_size, enough_bytes: piece_end - @entry_start)
  spec found = batch

  piece = @write_some_of_batch(state, batch.entries)
  @next_key = batch.entries.get(piece.finished_entries)?.key else batch.next_key
  prove if state.has_valid_records(@owner) and (old self).has_place_in(@all_entries(state)) {
    @has_sent(old self, state, piece.bytes)
  } by {
    batch_gives_next_bytes(self, old self, state, found, piece)
  }

  // The last piece is held back if the part has come out differently, so it can't look complete.
  if @remaining() <= 0 and @header_hash.digest() != @part.checksum {
    panic("a part doesn't match its planned checksum")
  }

  piece.bytes
}

// The bytes that come from a batch of entries, and how many of those the client then has in full.
data Piece { bytes: List<u8>, finished_entries: Int }

// Writes what the client lacks of these entries, and stops inside the first that needs another
// chunk.
fn Download.write_some_of_batch(edit self, state: State, batch: [Entry]) -> Piece {
  claim identical(self, Download {
    ..old self,
    received: @received,
    entry_start: @entry_start,
    header_hash: @header_hash,
  })

  claim @has_written(old self, state, batch, result)

  var bytes = List<u8>()
  for at, entry in batch {
    invariant @received == max(old @received, @entry_start)
    invariant if state.has_bodies_of(@owner, batch) {
      written = state.run_bytes(@owner, batch[..at])
      @entry_start == old @entry_start + written.size
        and bytes == unsent(written, old @entry_start, old @received)
    }

    if @write_some_of_entry(state, entry, edit bytes) is :stopped_inside {
      return Piece { bytes, finished_entries: at }
    }
  }

  Piece { bytes, finished_entries: batch.size }
}

type EntryProgress = finished | stopped_inside

// Writes what the client lacks of an entry, as far as one chunk of its body goes. The body isn't
// read if the client has all of it.
fn Download.write_some_of_entry(
  edit self,
  state: State,
  entry: Entry,
  edit output: List<u8>,
) -> EntryProgress {
  spec whole = state.entry_bytes(old @owner, entry)
  claim match result {
    :finished => @entry_start == old @entry_start + entry.byte_count()
      and @received == max(old @received, @entry_start)
    :stopped_inside => @entry_start == old @entry_start
      and old @received <= @received < @entry_start + entry.byte_count()
  }

  claim if state.has_bodies_of(@owner, [entry]) {
    end = if result is :finished { whole.size } else { @received - @entry_start }
    whole.size == entry.byte_count()
      and output == old output + unsent(whole[..end], old @entry_start, old @received)
  }

  entry_end = @entry_start + entry.size()
  if @received < entry_end {
    bytes = entry_from(state, @owner, entry, @received - @entry_start)
    output.extend(bytes)
    @received += bytes.size
    if @received < entry_end { return :stopped_inside }
  }

  @header_hash.add(entry.header())
  @entry_start = entry_end
  :finished
}

// An entry's bytes from `start` on, as far as one chunk of its body goes.
fn entry_from(state: State, owner: Str, entry: Entry, start: Int) -> List<u8> {
  proved require 0 <= start < entry.size()  // A test as it runs would build the header again.
  claim start + result.size <= entry.byte_count()
  claim if state.has_bodies_of(owner, [entry]) {
    whole = state.entry_bytes(owner, entry)
    start + result.size <= whole.size and result == whole[start..start + result.size]
  }

  header = entry.header()
  version = entry.version() else return copy header.bytes[start..]
  body_start = max(start - header.size, 0)
  body = state.body_from(owner, version, body_start)
  ending = if body_start + body.size == version.size { "\n" } else { "" }
  concat([header.bytes[start - body_start..], body, ending])
}
