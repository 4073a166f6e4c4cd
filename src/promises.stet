// What's proved of the rules in NOTES.md, under the same numbers. None of this runs.
//
// These lemmas join up three facts that are proved beside the code:
// - A new server's accounts are valid (`new_state_is_valid`).
// - Every change that's saved `follows` from the state before it (`State.rules`).
// - A download's pieces are the `part_bytes` of its part (`Download.next_piece`).
part promise_lemmas

import ./download { Download }
import ./entries { Entry, is_in_key_order, records_gained }
import ./export { Export, ExportId, PartNumber, Scope, Section }
import ./history { Version }
import ./records { is_under, RecordKey }
import ./state {
  account_begins_empty, bytes_have_planned_size, entries_are_complete, entries_have_bodies,
  entries_stay, saved_part_is_planned, State, untouched_account_is_kept,
}

// So every account is valid after any number of changes, whoever they were made for.
pub proof fn every_account_is_kept(after: State, before: State, actor: Str, owner: Str) {
  require after.follows(before, actor), before.is_valid(owner)
  claim after.is_valid(owner) and every id: ExportId { after.keeps_whole_export(before, owner, id) }

  if owner != actor { untouched_account_is_kept(after, before, owner) }
}

// ## 1. A part is the same every time

pub spec fn has_part(state: State, owner: Str, id: ExportId, number: PartNumber) -> Bool {
  state.exports.row((owner, id)) is not none and state.parts.row((owner, id, number)) is not none
}

// `drop_export` claims to remove only the export that it names, and `sweep_batch` to remove none.
// So this covers every other export, through a DROP and each batch of its sweep.
pub proof fn part_never_changes(
  after: State,
  before: State,
  actor: Str,
  owner: Str,
  id: ExportId,
  number: PartNumber,
) {
  require after.follows(before, actor), before.is_valid(owner), has_part(before, owner, id, number)
  require after.exports.row((owner, id)) is not none

  claim identical(after.parts.row((owner, id, number)), before.parts.row((owner, id, number)))
  claim after.part_bytes(owner, id, number) == before.part_bytes(owner, id, number)

  // The change may come between two pieces of a download.
  claim every transfer: Download {
    if transfer.is_of(before, owner, id, number) { transfer.is_of(after, owner, id, number) }
  }

  every_account_is_kept(after, before, actor, owner)
  was = before.exports.row((owner, id)) else return
  part = before.parts.row((owner, id, number)) else return
  saved_part_is_planned(before, owner, id, number, was, part)
  scope = was.section_of(number).scope()
  prove after.keeps_whole_export(before, owner, id) and was.ends_by(before.account(owner).revision)
  entries_stay(after, before, owner, scope)
  entry_bytes_stay(after, before, owner, scope)
  run_bytes_stay(after, before, owner, before.part_entries(owner, id, number))
}

// ## 2. Every record under the prefix is in exactly one part, and no other is in any

// The entries that a client gets from `count` parts in a row, beginning after part `base`.
pub spec fn fetched(
  state: State,
  owner: Str,
  id: ExportId,
  base: PartNumber,
  count: Int,
) -> List<Entry> {
  if count <= 0 { return [] }
  number = Int.of(base + count) else return []
  fetched(state, owner, id, base, count - 1) + state.part_entries(owner, id, number)
}

pub proof fn record_is_in_one_part(
  state: State,
  owner: Str,
  id: ExportId,
  export: Export,
  key: RecordKey,
) {
  require state.is_valid(owner), identical(state.exports.row((owner, id)), some(export))
  require export.planning is none or export.supplement is not none

  spec mentions =
    fetched(state, owner, id, 0, export.snapshot.parts).filter(entry => entry.key == key)
  claim match state.record_at(owner, key, export.snapshot.to) {
    some(version) if is_under(key, export.snapshot.prefix) =>
      mentions.size == 1 and mentions[0].change == :added(version)
    else => mentions.size == 0
  }

  parts_make_up_sections(state, owner, id, export)
  account_begins_empty(state, owner)
  section_mentions_key_once(state, owner, export.snapshot.scope(), key)
}

// ## 3. The parts plus the supplement are the records under the prefix at closing time

// What a client has of a record once it has applied these entries in order. The last one wins.
pub spec fn restored(run: [Entry], key: RecordKey) -> Version? {
  (try run.filter(entry => entry.key == key).last()).version()
}

pub proof fn parts_restore_closing_time(
  state: State,
  owner: Str,
  id: ExportId,
  export: Export,
  closed: Section,
  key: RecordKey,
) {
  require state.is_valid(owner), identical(state.exports.row((owner, id)), some(export))
  require export.supplement == closed, export.planning is none

  spec snapshot = fetched(state, owner, id, 0, export.snapshot.parts)
  spec supplement = fetched(state, owner, id, export.snapshot.parts, closed.parts)
  claim if is_under(key, export.snapshot.prefix) {
    restored(snapshot + supplement, key) == state.record_at(owner, key, closed.to)
  } else {
    every entry in snapshot + supplement { entry.key != key }
  }

  parts_make_up_sections(state, owner, id, export)
  record_is_in_one_part(state, owner, id, export, key)
  section_mentions_key_once(state, owner, closed.scope(), key)
}

// ## 4 and 5. A part is within the limit, and is as the manifest says

pub proof fn part_matches_its_plan(state: State, owner: Str, id: ExportId, number: PartNumber) {
  require state.is_valid(owner), has_part(state, owner, id, number)

  spec run = state.part_entries(owner, id, number)
  spec size = state.part_bytes(owner, id, number).size
  claim state.exports.row((owner, id)) is some(saved)
    and (run.size == 1 or (run.size > 1 and size <= saved.part_limit))
  claim state.parts.row((owner, id, number)) is some(listed)
    and listed.describes(run)
    and listed.contents.size == size

  // Each body is whole, and has the checksum that its header gives.
  claim state.has_bodies_of(owner, run)

  export = state.exports.row((owner, id)) else return
  part = state.parts.row((owner, id, number)) else return
  saved_part_is_planned(state, owner, id, number, export, part)
  entries_have_bodies(state, owner, export.section_of(number).scope())
  bytes_have_planned_size(state, owner, run)
}

// `records=` is how many records the parts give, up to the end of that section.
pub proof fn record_counts_match_parts(state: State, owner: Str, id: ExportId, export: Export) {
  require state.is_valid(owner), identical(state.exports.row((owner, id)), some(export))
  require export.planning is none

  spec snapshot = fetched(state, owner, id, 0, export.snapshot.parts)
  claim export.snapshot.records is some(count) and count == snapshot.size
  claim if export.supplement is some(closed) {
    supplement = fetched(state, owner, id, export.snapshot.parts, closed.parts)
    closed.records is some(total) and total == snapshot.size + records_gained(supplement)
  }

  parts_make_up_sections(state, owner, id, export)
  account_begins_empty(state, owner)
  entries_are_complete(state, owner, export.snapshot.scope())
  prove state.has_true_counts(owner, export)
  prove every entry in snapshot { entry.change is :added(_) }
}

// ## 6. Accounts are private

// The two states may differ in anything but this account's rows.
pub proof fn others_make_no_difference(
  a: State,
  b: State,
  owner: Str,
  key: RecordKey,
  version: Version,
  id: ExportId,
  number: PartNumber,
) {
  require a.has_same_account(b, owner)

  claim a.record_now(owner, key) == b.record_now(owner, key)
  claim a.stored_body(owner, version) == b.stored_body(owner, version)
  claim a.part_bytes(owner, id, number) == b.part_bytes(owner, id, number)

  untouched_account_is_kept(a, b, owner)
  export = b.exports.row((owner, id)) else return
  scope = export.section_of(number).scope()
  entries_stay(a, b, owner, scope)
  run_bytes_stay(a, b, owner, b.part_entries(owner, id, number))
}

// The change may be any of another account's, including ERASE and the sweeps that follow it.
pub proof fn others_lose_nothing(after: State, before: State, actor: Str, owner: Str) {
  require after.follows(before, actor), owner != actor
  claim after.has_same_account(before, owner)
}

// ## 8. Nothing is erased that the customer doesn't have

pub proof fn erased_account_was_delivered(
  after: State,
  before: State,
  actor: Str,
  owner: Str,
  key: RecordKey,
) {
  require after.follows(before, actor), before.is_valid(owner)
  require after.is_erased(owner), not before.is_erased(owner)

  claim before.account(owner).standing is :leaving(id)
    and before.exports.row((owner, id)) is some(export)
    and export.supplement is some(closed)
    and (every number: PartNumber {
      if 1 <= number <= export.last_part() {
        before.receipts.row((owner, id, number)) is some(receipt)
          and before.parts.row((owner, id, number))?.checksum == receipt.checksum
      }
    })
    and restored(
      fetched(before, owner, id, 0, export.snapshot.parts)
        + fetched(before, owner, id, export.snapshot.parts, closed.parts),
      key,
    ) == before.record_now(owner, key)

  :leaving(leaving_id) = before.account(owner).standing else return
  saved = before.exports.row((owner, leaving_id)) else return
  supplement = saved.supplement else return
  prove before.is_delivered(owner, leaving_id) and before.has_valid_export(owner, leaving_id)
  parts_restore_closing_time(before, owner, leaving_id, saved, supplement, key)
}

// ## 9. A frozen account's records don't change

pub proof fn frozen_records_stay(
  after: State,
  before: State,
  actor: Str,
  owner: Str,
  key: RecordKey,
) {
  require after.follows(before, actor), before.is_valid(owner)
  require before.account(owner).standing is :leaving(_)

  claim after.record_now(owner, key) == before.record_now(owner, key)
  claim if after.record_now(owner, key) is some(version) {
    after.stored_body(owner, version) == before.stored_body(owner, version)
  }

  if owner != actor { untouched_account_is_kept(after, before, owner) }
}

// ## 10. An erased account can't be read

// `State.current` and `exporting.list` fail for an erased account, and every other read needs an
// export.
pub proof fn erased_account_stays_gone(after: State, before: State, actor: Str, owner: Str) {
  require after.follows(before, actor), before.is_valid(owner), before.is_erased(owner)
  claim after.is_erased(owner) and every id: ExportId { after.exports.row((owner, id)) is none }
}
