// Lemmas for the claims about the stored data.
part of state

proof fn same_chunks_give_same_bodies(a: State, b: State, owner: Str) {
  claim every version: Version {
    if a.has_same_chunks(b, owner, version.written) {
      a.stored_body(owner, version) == b.stored_body(owner, version)
    }
  }
}

pub proof fn same_rows_give_same_records(after: State, before: State, owner: Str) {
  require after.account(owner).revision == before.account(owner).revision
  require after.has_same_histories(before, owner)
  require every written: Revision { after.has_same_chunks(before, owner, written) }

  claim if before.has_valid_records(owner) { after.has_valid_records(owner) }
  claim after.keeps_bodies(before, owner)

  same_chunks_give_same_bodies(after, before, owner)
}

// Whether each version that's held now is either an old one with its old body, or a new one of
// this record, with a whole body.
spec fn State.rewrites(self, earlier: State, owner: Str, key: RecordKey) -> Bool {
  every held_key: RecordKey, version: Version {
    if @holds(owner, held_key, version) {
      if earlier.holds(owner, held_key, version) {
        @stored_body(owner, version) == earlier.stored_body(owner, version)
      } else {
        held_key == key
          and version.written > earlier.account(owner).revision
          and @has_body(owner, version)
      }
    }
  }
}

proof fn held_versions_are_past(state: State, owner: Str) {
  require state.has_valid_histories(owner)
  claim every key: RecordKey, version: Version {
    if state.holds(owner, key, version) { 1 <= version.written <= state.account(owner).revision }
  }
}

// A write takes the account from `before` to `ready` by saving any new body, and on to `after` by
// saving `past` as the record's history.
proof fn saving_keeps_bodies(
  after: State,
  ready: State,
  before: State,
  owner: Str,
  key: RecordKey,
  past: History,
) {
  require before.has_valid_records(owner), after.only_prunes_history(ready, owner, key, past)
  require identical(ready.histories, before.histories)
  require every written: Revision {
    written > before.account(owner).revision or ready.has_same_chunks(before, owner, written)
  }

  require every version: Version {
    if past.holds(version) and not before.holds(owner, key, version) {
      version.written > before.account(owner).revision and ready.has_body(owner, version)
    }
  }

  claim after.has_valid_bodies(owner) and after.keeps_bodies(before, owner)

  held_versions_are_past(before, owner)

  prove after.rewrites(before, owner, key) by {
    same_chunks_give_same_bodies(after, ready, owner)
    same_chunks_give_same_bodies(ready, before, owner)
  }
}

spec fn State.is_pruned_from(self, earlier: State, owner: Str) -> Bool {
  opaque
  (earlier.is_erased(owner)
      or every key: RecordKey { @keeps_record_for_all_exports(earlier, owner, key) })
    and (not earlier.has_valid_records(owner)
      or (@has_valid_records(owner)
        and @keeps_bodies(earlier, owner)
        and (earlier.is_erased(owner)
          or every key: RecordKey { @keeps_current_record(earlier, owner, key) })
        and every key: RecordKey, version: Version {
          if @holds(owner, key, version) { earlier.holds(owner, key, version) }
        }))
}

// Going from `ready` to `after` saves `past` as the record's history, without its unneeded
// versions. It's the history that was stored, except that in an erased account the last version has
// ended.
proof fn pruning_goes_on(
  after: State,
  ready: State,
  before: State,
  owner: Str,
  key: RecordKey,
  past: History,
) {
  require ready.is_pruned_from(before, owner)
  require every version: Version { past.holds(version) == ready.holds(owner, key, version) }
  require if ready.has_valid_history(owner, key) { past.is_valid(ready.account(owner).revision) }
  require identical(ready.accounts, before.accounts), identical(after.accounts, before.accounts)
  require identical(ready.exports, before.exports),
    before.is_erased(owner) or after.keeps_record_for_all_exports(ready, owner, key)
  require after.histories.differs_only_at(ready.histories, (owner, key))
  require if past.is_valid(ready.account(owner).revision) {
    after.only_prunes_history(ready, owner, key, past)
      and (before.is_erased(owner) or after.keeps_current_record(ready, owner, key))
      and after.has_valid_history(owner, key)
  }

  claim after.is_pruned_from(before, owner)

  prove before.is_erased(owner)
    or every other: RecordKey { after.keeps_record_for_all_exports(before, owner, other) }

  if before.has_valid_records(owner) { saving_keeps_bodies(after, ready, ready, owner, key, past) }
}

// ## Sections

proof fn rows_give_their_entries(
  state: State,
  owner: Str,
  scope: Scope,
  rows: [((Text, RecordKey), History)],
) {
  require every i in 0..rows.size {
    every j in 0..i { rows[j].0 < rows[i].0 }
  }

  spec run = state.entries_of_rows(owner, scope, rows)
  claim every entry in run {
    state.change_of(owner, entry.key, scope) == entry.change
      and any row in rows { row.0.0 == owner and row.0.1 == entry.key }
  }

  claim is_in_key_order(run)
  claim every row in rows {
    if row.0.0 == owner and state.change_of(owner, row.0.1, scope) is not none {
      any entry in run { entry.key == row.0.1 }
    }
  }

  if rows.size > 0 {
    rows_give_their_entries(state, owner, scope, rows[..rows.size - 1])
  }
}

pub proof fn entries_are_complete(state: State, owner: Str, scope: Scope) {
  claim state.is_listed_by(owner, scope, state.entries_between(owner, scope))

  rows_give_their_entries(state, owner, scope, state.histories.entries())
}

proof fn batch_is_a_slice(
  state: State,
  owner: Str,
  section: Section,
  start: RecordKey,
  batch: Batch,
) {
  require state.is_listed_in_part_by(owner, section, start, batch)

  spec all = state.entries_between(owner, section.scope())
  claim index_of(all, start) <= count_done(all, batch.next_key)
    and identical(batch.entries, all[index_of(all, start)..count_done(all, batch.next_key)])

  entries_are_complete(state, owner, section.scope())
  spec first = index_of(all, start)
  spec slice = all[first..count_done(all, batch.next_key)]

  entries.same_entries_are_one_run(batch.entries, slice)
}
