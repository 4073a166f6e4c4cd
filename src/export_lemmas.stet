// Lemmas which show that each kind of change `follows` from the state before it.
part of state

proof fn untouched_export_stays_valid(after: State, before: State, owner: Str, id: ExportId) {
  require before.has_valid_export(owner, id), after.has_same_export(before, owner, id)
  require after.account(owner).continues(before.account(owner))
  require if before.exports.row((owner, id)) is some(export) {
    after.keeps_records_read_by(before, owner, export)
  }

  claim after.has_valid_export(owner, id) and after.keeps_whole_export(before, owner, id)

  export = before.exports.row((owner, id)) else return
  Export { part_limit, snapshot, supplement, planning, has_pinned_all: _ } = export

  // Each section reads only pinned revisions, so its entries and its plan are as they were.
  if supplement is some(closed) {
    section_plan_stays(after, before, owner, id, 0, snapshot, none, part_limit)
    section_plan_stays(after, before, owner, id, snapshot.parts, closed, planning, part_limit)
  } else {
    section_plan_stays(after, before, owner, id, 0, snapshot, planning, part_limit)
  }

  counts_stay(after, before, owner, export)
}

pub proof fn untouched_account_is_kept(after: State, before: State, owner: Str) {
  require after.has_same_account(before, owner)
  claim every version: Version {
    after.stored_body(owner, version) == before.stored_body(owner, version)
  }

  claim every prefix: KeyPrefix?, revision: Revision {
    after.keeps_records_at_revision(before, owner, prefix, revision)
  }

  claim if before.is_valid(owner) {
    after.is_valid(owner) and every id: ExportId { after.keeps_whole_export(before, owner, id) }
  }

  same_chunks_give_same_bodies(after, before, owner)
  if not before.is_valid(owner) { return }
  prove every id: ExportId {
    after.has_valid_export(owner, id) and after.keeps_whole_export(before, owner, id)
  } by {
    untouched_export_stays_valid(after, before, owner, id)
  }
}

pub proof fn account_begins_empty(state: State, owner: Str) {
  require state.has_valid_histories(owner)
  claim every key: RecordKey { state.record_at(owner, key, 0) is none }
}

proof fn change_of_records_follows(after: State, before: State, owner: Str) {
  require if before.has_valid_records(owner)
      and not before.is_erased(owner)
      and after.account(owner).revision == before.account(owner).revision {
    every key: RecordKey { after.keeps_current_record(before, owner, key) }
  }

  require after.changes_only(before, owner), after.account(owner).continues(before.account(owner))
  require identical(after.exports, before.exports),
    identical(after.parts, before.parts),
    identical(after.receipts, before.receipts),
    identical(after.sweeps, before.sweeps)
  require after.account(owner).standing == before.account(owner).standing
  require before.account(owner).standing is :active
    or after.account(owner).revision == before.account(owner).revision
  require before.is_erased(owner)
    or every key: RecordKey { after.keeps_record_for_all_exports(before, owner, key) }
  require if before.has_valid_records(owner) {
    after.has_valid_records(owner) and after.keeps_bodies(before, owner)
  }

  claim after.follows(before, owner)

  if not before.is_valid(owner) { return }

  prove every id: ExportId {
    after.has_valid_export(owner, id) and after.keeps_whole_export(before, owner, id)
  } by {
    untouched_export_stays_valid(after, before, owner, id)
  }
}

proof fn write_follows(after: State, before: State, owner: Str, key: RecordKey) {
  require after.account(owner).revision > before.account(owner).revision
  require after.changes_only(before, owner), after.account(owner).continues(before.account(owner))
  require identical(after.exports, before.exports),
    identical(after.parts, before.parts),
    identical(after.receipts, before.receipts),
    identical(after.sweeps, before.sweeps)
  require before.account(owner).standing is :active, after.account(owner).standing is :active
  require after.keeps_record_for_all_exports(before, owner, key),
    after.histories.differs_only_at(before.histories, (owner, key))
  require if before.has_valid_records(owner) {
    after.has_valid_records(owner) and after.keeps_bodies(before, owner)
  }

  claim after.follows(before, owner)

  change_of_records_follows(after, before, owner)
}

pub proof fn change_of_export_follows(after: State, before: State, owner: Str, id: ExportId) {
  require after.changes_only(before, owner), after.account(owner).continues(before.account(owner))
  require after.account(owner).revision == before.account(owner).revision
  require identical(after.histories, before.histories), identical(after.bodies, before.bodies)
  require after.account(owner).standing == before.account(owner).standing
  require if before.has_valid_standing(owner) { after.has_valid_standing(owner) }
  require every other: ExportId { other == id or after.has_same_export(before, owner, other) }
  require if before.is_valid(owner) { after.has_valid_export(owner, id) }
  require if before.is_valid(owner)
      and before.exports.row((owner, id)) is some(was)
      and after.exports.row((owner, id)) is some(now) {
    now.continues(was) and after.keeps_parts(before, owner, id)
  }

  claim after.follows(before, owner)

  if not before.is_valid(owner) { return }
  same_rows_give_same_records(after, before, owner)
  prove every other: ExportId {
    if other != id {
      after.has_valid_export(owner, other) and after.keeps_whole_export(before, owner, other)
    }
  } by {
    untouched_export_stays_valid(after, before, owner, other)
  }
}

pub proof fn two_changes_follow(after: State, between: State, before: State, owner: Str) {
  require after.follows(between, owner),
    identical(between, before) or between.follows(before, owner)
  require identical(after.accounts, before.accounts), identical(between.accounts, before.accounts)
  require identical(after.exports, before.exports), identical(between.exports, before.exports)
  claim after.follows(before, owner)

  prove every prefix: KeyPrefix?, revision: Revision {
    if after.keeps_records_at_revision(between, owner, prefix, revision)
        and between.keeps_records_at_revision(before, owner, prefix, revision) {
      after.keeps_records_at_revision(before, owner, prefix, revision)
    }
  }
}

// ## Plans

pub proof fn entries_stay(after: State, before: State, owner: Str, scope: Scope) {
  require identical(after.histories, before.histories)
    or (after.keeps_records_at_revision(before, owner, scope.prefix, scope.from)
      and after.keeps_records_at_revision(before, owner, scope.prefix, scope.to))
  claim identical(after.entries_between(owner, scope), before.entries_between(owner, scope))

  // A record's change only depends on the scope's two revisions.
  prove every key: RecordKey {
    after.change_of(owner, key, scope) == before.change_of(owner, key, scope)
  }

  // Both lists have just those changes, in the order of their keys.
  entries_are_complete(before, owner, scope)
  entries_are_complete(after, owner, scope)
  entries.same_entries_are_one_run(
    after.entries_between(owner, scope),
    before.entries_between(owner, scope),
  )
}

proof fn parts_stay(
  after: State,
  before: State,
  owner: Str,
  id: ExportId,
  base: PartNumber,
  count: Int,
  all: [Entry],
  limit: PartLimit,
) {
  require before.has_parts_of(owner, id, base, count, all, limit),
    after.keeps_parts(before, owner, id)
  claim after.has_parts_of(owner, id, base, count, all, limit)
  claim after.end_of_parts(owner, id, base, count, all)
    == before.end_of_parts(owner, id, base, count, all)

  if count > 0 {
    parts_stay(after, before, owner, id, base, count - 1, all, limit)
  }
}

proof fn section_plan_stays(
  after: State,
  before: State,
  owner: Str,
  id: ExportId,
  base: PartNumber,
  section: Section,
  planning: Planning?,
  limit: PartLimit,
) {
  require before.has_section_plan(owner, id, base, section, planning, limit),
    after.keeps_parts(before, owner, id)
  require identical(after.histories, before.histories)
    or (after.keeps_records_at_revision(before, owner, section.prefix, section.from)
      and after.keeps_records_at_revision(before, owner, section.prefix, section.to))
  claim after.has_section_plan(owner, id, base, section, planning, limit)

  entries_stay(after, before, owner, section.scope())
  spec all = before.entries_between(owner, section.scope())
  parts_stay(after, before, owner, id, base, section.parts, all, limit)
}

pub proof fn counts_stay(after: State, before: State, owner: Str, export: Export) {
  require identical(after.histories, before.histories)
    or (after.keeps_records_read_by(before, owner, export)
      and export.ends_by(before.account(owner).revision))
  claim after.has_true_counts(owner, export) == before.has_true_counts(owner, export)

  entries_stay(after, before, owner, export.snapshot.scope())
  if export.supplement is some(closed) { entries_stay(after, before, owner, closed.scope()) }
}

pub proof fn section_plan_begins(
  state: State,
  owner: Str,
  id: ExportId,
  base: PartNumber,
  section: Section,
  planning: Planning,
  limit: PartLimit,
) {
  require section.parts == 0,
    planning.planner == planner.Planner(limit),
    planning.next_key == records.lowest_key
  claim state.has_section_plan(owner, id, base, section, planning, limit)

  entries_are_complete(state, owner, section.scope())
  spec all = state.entries_between(owner, section.scope())
  if all.size > 0 { records.no_key_is_lower(all[0].key) }
}

proof fn more_parts_follow_on(
  state: State,
  owner: Str,
  id: ExportId,
  base: PartNumber,
  count: Int,
  all: [Entry],
  limit: PartLimit,
  parts: [Part],
  added: Int,
) {
  spec start = state.end_of_parts(owner, id, base, count, all)

  require state.has_parts_of(owner, id, base, count, all, limit),
    are_cut_from(parts, all, start, limit),
    0 <= added <= parts.size
  require every i, part in parts {
    identical(state.part_at(owner, id, base + count + i + 1), some(part))
  }

  claim state.has_parts_of(owner, id, base, count + added, all, limit)
  claim state.end_of_parts(owner, id, base, count + added, all)
    == end_of_first(parts, added, all, start)

  if added > 0 {
    more_parts_follow_on(state, owner, id, base, count, all, limit, parts, added - 1)
  }
}

// A batch takes the export from `was` to `now`, by saving these parts.
pub proof fn batch_extends_plan(
  after: State,
  before: State,
  owner: Str,
  id: ExportId,
  was: Export,
  now: Export,
  parts: [Part],
) {
  spec section = was.supplement else was.snapshot
  spec base = if was.supplement is none { 0 } else { was.snapshot.parts }
  spec all = before.entries_between(owner, section.scope())
  spec start = before.end_of_parts(owner, id, base, section.parts, all)
  spec end = end_of_first(parts, parts.size, all, start)

  require before.has_plan(owner, id, was),
    identical(after.histories, before.histories),
    after.keeps_parts(before, owner, id)
  require was.planning is not none,
    now.continues(was),
    (now.supplement else now.snapshot).parts == section.parts + parts.size
  require every i, part in parts {
    identical(after.part_at(owner, id, base + section.parts + i + 1), some(part))
  }

  require are_cut_from(parts, all, start, was.part_limit)
  require if now.planning is some(rest) {
    rest.goes_on_from(all, end, was.part_limit)
  } else {
    end == all.size
  }

  claim after.has_plan(owner, id, now)

  parts_stay(after, before, owner, id, base, section.parts, all, was.part_limit)
  more_parts_follow_on(
    after, owner, id, base, section.parts, all, was.part_limit, parts, parts.size,
  )
  if was.supplement is not none {
    section_plan_stays(after, before, owner, id, 0, was.snapshot, none, was.part_limit)
  }
}

// The same batch keeps the counts of records right.
pub proof fn batch_extends_counts(
  state: State,
  owner: Str,
  was: Export,
  now: Export,
  planning: Planning,
  parts: [Part],
) {
  spec all = state.entries_between(owner, (was.supplement else was.snapshot).scope())
  spec start = planning.planner.start(all)
  spec end = end_of_first(parts, parts.size, all, start)
  spec count =
    planning.record_count + parts.sum(part => part.contents.added - part.contents.deleted)

  require state.has_true_counts(owner, was), was.planning == planning, now.continues(was)
  require are_cut_from(parts, all, start, was.part_limit)
  require if now.planning is some(rest) {
    rest.planner.start(all) == end and rest.record_count == count
  } else {
    end == all.size and (now.supplement else now.snapshot).records is some(total) and total == count
  }

  claim state.has_true_counts(owner, now)

  planner.parts_add_up(parts, all, start, was.part_limit)
}

// ## Parts

pub proof fn entries_have_bodies(state: State, owner: Str, scope: Scope) {
  require state.has_valid_records(owner)
  claim state.has_bodies_of(owner, state.entries_between(owner, scope))

  entries_are_complete(state, owner, scope)
}

pub proof fn bytes_have_planned_size(state: State, owner: Str, run: [Entry]) {
  require state.has_bodies_of(owner, run)
  claim state.run_bytes(owner, run).size == total_size(run)

  last = run.last() else return
  bytes_have_planned_size(state, owner, run[..run.size - 1])
  prove state.entry_bytes(owner, last).size == last.byte_count()
  prove identical(run, run[..run.size - 1] + [last])
}

pub proof fn saved_part_is_planned(
  state: State,
  owner: Str,
  id: ExportId,
  number: PartNumber,
  export: Export,
  part: Part,
) {
  require state.has_valid_export(owner, id), identical(state.exports.row((owner, id)), some(export))
  require identical(state.parts.row((owner, id, number)), some(part))

  spec section = export.section_of(number)
  spec all = state.entries_between(owner, section.scope())
  claim part.is_cut_from(all, part.contents.start(all), export.part_limit)
  claim 1 <= number <= export.snapshot.parts + (export.supplement?.parts else 0)

  spec base = if number <= export.snapshot.parts { 0 } else { export.snapshot.parts }
  prove part.is_cut_from(
    all,
    state.end_of_parts(owner, id, base, number - base - 1, all),
    export.part_limit,
  )
}
