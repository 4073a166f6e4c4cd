// Lemmas for the claims about receipts, freezing and erasing.
part of state

// Receipts are only for parts 1 to `last`, so there are that many just if each part has one.
proof fn counting_finds_any_gap(
  state: State,
  owner: Str,
  id: ExportId,
  last: Int,
  rows: SpecMap<(Text, ExportId, PartNumber), Receipt>,
) {
  spec keys = rows.keys()

  require state.has_true_receipts(owner, id), state.has_no_parts_after(owner, id, last), last >= 0
  require every key: (Text, ExportId, PartNumber) {
    rows.has(key) == (key.0 == owner and key.1 == id and state.receipts.row(key) is not none)
  }

  claim keys.size <= last
  claim if keys.size == last { state.has_receipts_through(owner, id, last) }
  claim if state.has_receipts_through(owner, id, last) and last < 1 << 50 { keys.size == last }

  pigeonhole_in_range(keys, key => key.2, 1, last + 1)
  if state.has_receipts_through(owner, id, last) and last < 1 << 50 {
    spec numbers = keys.map(key => key.2)
    prove every number: PartNumber {
      if 1 <= number <= last { keys.has((owner, id, number)) and numbers.has(number) }
    }

    pigeonhole(range_list(1, last + 1), number => number, numbers)
  }
}

// The change goes from `before` to `ready` like any other, and on to `after` by setting the
// standing.
pub proof fn change_of_standing_follows(after: State, ready: State, before: State, owner: Str) {
  require identical(ready, before) or ready.follows(before, owner)
  require identical(after, State { ..ready, accounts: after.accounts }),
    after.changes_only(ready, owner)
  require ready.account(owner) == before.account(owner)
  require after.account(owner)
    == Account { ..before.account(owner), standing: after.account(owner).standing }
  require if before.is_valid(owner) {
    after.has_valid_standing(owner) and after.respects_standing(before, owner)
  }

  claim after.follows(before, owner)

  if not before.is_valid(owner) { return }
  same_rows_give_same_records(after, ready, owner)
  same_chunks_give_same_bodies(after, ready, owner)
  prove every prefix: KeyPrefix?, revision: Revision {
    if identical(ready, before)
        or ready.keeps_records_at_revision(before, owner, prefix, revision) {
      after.keeps_records_at_revision(before, owner, prefix, revision)
    }
  }

  prove every id: ExportId { after.has_valid_export(owner, id) } by {
    untouched_export_stays_valid(after, ready, owner, id)
  }
}

pub proof fn erasure_follows(after: State, before: State, owner: Str) {
  require after.changes_only(before, owner), after.account(owner).continues(before.account(owner))
  require after.account(owner).revision == before.account(owner).revision
  require identical(after.histories, before.histories), identical(after.bodies, before.bodies)
  require every id: ExportId {
    after.exports.row((owner, id)) is none and after.at_most_drops(before, owner, id)
  }

  require after.is_erased(owner)
  require if before.is_valid(owner) { after.respects_standing(before, owner) }

  claim after.follows(before, owner)
}
