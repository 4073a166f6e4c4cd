// Lemmas for the claims about downloads.
part of download

proof fn part_lies_in_section(state: State, owner: Str, id: ExportId, number: PartNumber) {
  claim if state.is_valid(owner)
      and state.exports.row((owner, id)) is some(export)
      and state.parts.row((owner, id, number)) is some(part) {
    all = state.entries_between(owner, export.section_of(number).scope())
    (first, end) = (part.contents.start(all), part.contents.end(all))
    first <= end <= all.size and part.contents.size == total_size(all[first..end])
  }

  export = state.exports.row((owner, id)) else return
  part = state.parts.row((owner, id, number)) else return
  if state.is_valid(owner) {
    saved_part_is_planned(state, owner, id, number, export, part)
  }
}

// Whether `piece` is the part's bytes from where `earlier` had got to where this has.
spec fn Download.has_sent(self, earlier: Download, state: State, piece: [u8]) -> Bool {
  all = @all_entries(state)
  whole = state.run_bytes(@owner, @part.contents.run(all))
  @has_place_in(all)
    and 0 <= earlier.received <= @received <= whole.size
    and piece == whole[earlier.received..@received]
}

proof fn runs_join(state: State, owner: Str, all: [Entry], first: Int, middle: Int, end: Int) {
  require 0 <= first <= middle <= end <= all.size
  claim total_size(all[first..end]) == total_size(all[first..middle]) + total_size(all[middle..end])
  claim total_size(all[middle..end]) >= 0
  claim state.run_bytes(owner, all[first..end])
    == state.run_bytes(owner, all[first..middle]) + state.run_bytes(owner, all[middle..end])
}

// Whether going on from `earlier` has finished as many of the batch's entries as the piece says,
// and its bytes are what the client lacked of those and of the start of any next one.
spec fn Download.has_written(
  self,
  earlier: Download,
  state: State,
  batch: [Entry],
  piece: Piece,
) -> Bool {
  finished = piece.finished_entries
  if not (0 <= finished <= batch.size) { return false }
  whole_ones =
    unsent(state.run_bytes(@owner, batch[..finished]), earlier.entry_start, earlier.received)
  has_bodies = state.has_bodies_of(@owner, batch)
  @entry_start == earlier.entry_start + total_size(batch[..finished])
    and match batch.get(finished) {
      none => @received == max(earlier.received, @entry_start)
        and (not has_bodies or piece.bytes == whole_ones)
      some(entry) => max(earlier.received, @entry_start)
          <= @received
          < @entry_start + entry.byte_count()
        and (not has_bodies
          or piece.bytes
            == whole_ones + unsent(
              state.entry_bytes(@owner, entry).first_items(@received - @entry_start),
              @entry_start,
              earlier.received,
            ))
    }
}

// Nothing tells the scan which entry is the part's last. It stops there because every entry takes
// some bytes, and it's never asked for more than the part has left.
proof fn batch_gives_next_bytes(
  after: Download,
  before: Download,
  state: State,
  batch: Batch,
  piece: Piece,
) {
  spec all = before.all_entries(state)
  spec run = batch.entries
  spec finished = piece.finished_entries
  spec done = count_done(all, before.next_key)
  spec scanned = count_done(all, batch.next_key)

  require state.has_valid_records(before.owner), before.has_place_in(all)
  require identical(after, Download {
    ..before,
    received: after.received,
    next_key: after.next_key,
    entry_start: after.entry_start,
    header_hash: after.header_hash,
  })

  require done <= scanned, identical(run, all[done..scanned])
  require if run.size > 0 {
    before.entry_start + total_size(run[..run.size - 1]) < before.part.contents.size
  }

  require after.has_written(before, state, run, piece)
  require after.next_key == (run.get(finished)?.key else batch.next_key)

  claim after.has_sent(before, state, piece.bytes)

  (owner, first, end) =
    (before.owner, before.part.contents.start(all), before.part.contents.end(all))
  if scanned > end {
    runs_join(state, owner, all, first, done, scanned - 1)
    runs_join(state, owner, all, first, end, scanned - 1)
    prove identical(run[..run.size - 1], all[done..scanned - 1])
    prove false
  }

  next = done + finished
  prove identical(run[..finished], all[done..next])
  runs_join(state, owner, all, first, done, next)
  runs_join(state, owner, all, first, next, end)
  entries_have_bodies(state, owner, before.section.scope())
  prove state.has_bodies_of(owner, run)
  bytes_have_planned_size(state, owner, all[first..done])
  bytes_have_planned_size(state, owner, all[done..next])
  if next < scanned {
    entries_are_complete(state, owner, before.section.scope())
    entries.key_gives_index(all, next)
    runs_join(state, owner, all, next, next + 1, end)
    prove identical(all[next..next + 1], [all[next]])
    prove state.run_bytes(owner, all[next..next + 1]) == state.entry_bytes(owner, all[next])
    prove total_size(all[next..next + 1]) == all[next].byte_count()
    bytes_have_planned_size(state, owner, all[next..next + 1])
  }
}
