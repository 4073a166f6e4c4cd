// Lemmas for the claims about downloads.
part of download

proof fn part_lies_in_section(state: State, owner: Str, id: ExportId, number: PartNumber) {
  claim if state.is_valid(owner)
      and state.exports.row((owner, id)) is some(export)
      and state.parts.row((owner, id, number)) is some(part) {
    all = state.entries_between(owner, export.section_of(number).scope())
    (first, end) = (part.contents.start(all), part.contents.end(all))
    first <= end <= all.size and part.contents.size == total_size(all[first..end])
  }

  export = state.exports.row((owner, id)) else return
  part = state.parts.row((owner, id, number)) else return
  if state.is_valid(owner) {
    saved_part_is_planned(state, owner, id, number, export, part)
  }
}

// Whether `piece` is the part's bytes from where `earlier` had got to where this has.
spec fn Download.has_sent(self, earlier: Download, state: State, piece: [u8]) -> Bool {
  all = @all_entries(state)
  whole = state.run_bytes(@owner, @part.contents.run(all))
  @has_place_in(all)
    and 0 <= earlier.received() <= @received() <= whole.size
    and piece == whole[earlier.received()..@received()]
}

proof fn runs_join(state: State, owner: Str, all: [Entry], first: Int, middle: Int, end: Int) {
  require 0 <= first <= middle <= end <= all.size
  claim total_size(all[first..end]) == total_size(all[first..middle]) + total_size(all[middle..end])
  claim total_size(all[middle..end]) >= 0
  claim state.run_bytes(owner, all[first..end])
    == state.run_bytes(owner, all[first..middle]) + state.run_bytes(owner, all[middle..end])
}

// Nothing tells the scan which entry is the part's last. It stops there because every entry takes
// some bytes, and it's never asked for more than the part has left.
proof fn batch_gives_next_bytes(
  after: Download,
  before: Download,
  state: State,
  batch: [Entry],
  piece: [u8],
) {
  spec all = before.all_entries(state)
  spec done = count_done(all, before.next_key)
  spec next = count_done(all, after.next_key)

  require state.has_valid_records(before.owner), before.has_place_in(all)
  require identical(after, Download {
    ..before,
    next_key: after.next_key,
    position: after.position,
    header_hash: after.header_hash,
  })

  require done <= next, identical(batch, all[done..next])
  require if batch.size > 0 {
    before.position + total_size(batch[..batch.size - 1]) < before.part.contents.size
  }

  require after.position == before.position + total_size(batch)
  require if state.has_bodies_of(before.owner, batch) {
    piece == unsent(state.run_bytes(before.owner, batch), before.position, before.offset)
  }

  claim after.has_sent(before, state, piece)

  (owner, first, end) =
    (before.owner, before.part.contents.start(all), before.part.contents.end(all))
  if next > end {
    runs_join(state, owner, all, first, done, next - 1)
    runs_join(state, owner, all, first, end, next - 1)
    prove identical(batch[..batch.size - 1], all[done..next - 1])
    prove false
  }

  runs_join(state, owner, all, first, done, next)
  runs_join(state, owner, all, first, next, end)
  entries_have_bodies(state, owner, before.section.scope())
  bytes_have_planned_size(state, owner, all[first..done])
  bytes_have_planned_size(state, owner, batch)
}
