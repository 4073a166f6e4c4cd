// Lemmas which show that each kind of change `follows` from the state before it.
part of state

proof fn untouched_export_stays_valid(after: State, before: State, owner: Str, id: ExportId) {
  require before.has_valid_export(owner, id), after.has_same_export(before, owner, id)
  require after.account(owner).continues(before.account(owner))
  require if before.exports.row((owner, id)) is some(export) {
    after.keeps_pinned(before, owner, export)
  }

  claim after.has_valid_export(owner, id) and after.keeps_export(before, owner, id)
}

spec fn State.has_same_export(self, other: State, owner: Str, id: ExportId) -> Bool {
  identical(@exports.row((owner, id)), other.exports.row((owner, id)))
    and identical(@sweeps.row((owner, id)), other.sweeps.row((owner, id)))
    and @has_same_parts(other, owner, id)
}

proof fn same_versions_keep_revision(after: State, before: State, owner: Str, revision: Revision) {
  require after.keeps_bodies(before, owner)
  require every key: RecordKey {
    after.record_at(owner, key, revision) == before.record_at(owner, key, revision)
  }

  claim after.keeps_revision(before, owner, revision)

  prove every key: RecordKey {
    if after.record_at(owner, key, revision) is some(version) {
      after.holds(owner, key, version) and before.holds(owner, key, version)
    }
  }
}

pub proof fn account_begins_empty(state: State, owner: Str) {
  require state.has_valid_histories(owner)
  claim every key: RecordKey { state.record_at(owner, key, 0) is none }
}

proof fn same_versions_keep_pinned(after: State, before: State, owner: Str, id: ExportId) {
  require before.has_valid_export(owner, id), after.keeps_bodies(before, owner)
  require before.has_valid_histories(owner), after.has_valid_histories(owner)
  require every key: RecordKey { after.keeps_exported(before, owner, key) }
  claim if before.exports.row((owner, id)) is some(export) {
    after.keeps_pinned(before, owner, export)
  }

  export = before.exports.row((owner, id)) else return
  prove export.ends_by(before.account(owner).revision)
  account_begins_empty(before, owner)
  account_begins_empty(after, owner)
  same_versions_keep_revision(after, before, owner, 0)
  same_versions_keep_revision(after, before, owner, export.snapshot.to)
  if export.supplement is some(closed) {
    same_versions_keep_revision(after, before, owner, closed.to)
  }
}

proof fn change_of_records_follows(after: State, before: State, owner: Str) {
  require after.changes_only(before, owner), after.account(owner).continues(before.account(owner))
  require identical(after.exports, before.exports),
    identical(after.parts, before.parts),
    identical(after.sweeps, before.sweeps)
  require every key: RecordKey { after.keeps_exported(before, owner, key) }
  require if before.has_valid_records(owner) {
    after.has_valid_records(owner) and after.keeps_bodies(before, owner)
  }

  claim after.follows(before, owner)

  if not before.is_valid(owner) { return }
  prove every id: ExportId {
    after.has_valid_export(owner, id) and after.keeps_export(before, owner, id)
  } by {
    same_versions_keep_pinned(after, before, owner, id)
    untouched_export_stays_valid(after, before, owner, id)
  }
}

proof fn write_follows(after: State, before: State, owner: Str, key: RecordKey) {
  require after.changes_only(before, owner), after.account(owner).continues(before.account(owner))
  require identical(after.exports, before.exports),
    identical(after.parts, before.parts),
    identical(after.sweeps, before.sweeps)
  require after.keeps_exported(before, owner, key),
    after.histories.differs_only_at(before.histories, (owner, key))
  require if before.has_valid_records(owner) {
    after.has_valid_records(owner) and after.keeps_bodies(before, owner)
  }

  claim after.follows(before, owner)

  change_of_records_follows(after, before, owner)
}

pub proof fn change_of_export_follows(after: State, before: State, owner: Str, id: ExportId) {
  require after.changes_only(before, owner), after.account(owner).continues(before.account(owner))
  require after.account(owner).revision == before.account(owner).revision
  require identical(after.histories, before.histories), identical(after.bodies, before.bodies)
  require every other: ExportId { other == id or after.has_same_export(before, owner, other) }
  require if before.is_valid(owner) { after.has_valid_export(owner, id) }
  require if before.is_valid(owner)
      and before.exports.row((owner, id)) is some(was)
      and after.exports.row((owner, id)) is some(now) {
    now.continues(was) and after.keeps_parts(before, owner, id)
  }

  claim after.follows(before, owner)

  if not before.is_valid(owner) { return }
  same_rows_give_same_records(after, before, owner)
  prove every revision: Revision { after.keeps_revision(before, owner, revision) }
  prove every other: ExportId {
    if other != id {
      after.has_valid_export(owner, other) and after.keeps_export(before, owner, other)
    }
  } by {
    untouched_export_stays_valid(after, before, owner, other)
  }
}

pub proof fn two_changes_follow(after: State, between: State, before: State, owner: Str) {
  require after.follows(between, owner),
    identical(between, before) or between.follows(before, owner)
  require identical(after.exports, before.exports), identical(between.exports, before.exports)
  claim after.follows(before, owner)

  prove after.changes_only(before, owner)
  prove every revision: Revision {
    if after.keeps_revision(between, owner, revision)
        and between.keeps_revision(before, owner, revision) {
      after.keeps_revision(before, owner, revision)
    }
  }
}
