// The terms that compare two states. None of this runs.
//
// `has_same_…` says that some stored rows are identical. `keeps_…` says that something reads as it
// did, though its rows may have been added to or pruned.
part of state

// ## The same rows

// Whether the account has the same rows in both states, in every table.
pub spec fn State.has_same_account(self, other: State, owner: Str) -> Bool {
  @accounts.row(owner) == other.accounts.row(owner)
    and @has_same_histories(other, owner)
    and (every written: Revision { @has_same_chunks(other, owner, written) })
    and (every id: ExportId { @exports.row((owner, id)) == other.exports.row((owner, id)) })
    and (every id: ExportId { @has_same_parts(other, owner, id) })
    and (every id: ExportId { @has_same_receipts(other, owner, id) })
    and (every id: ExportId { @sweeps.row((owner, id)) == other.sweeps.row((owner, id)) })
}

spec fn State.has_same_histories(self, other: State, owner: Str) -> Bool {
  every key: RecordKey {
    identical(@histories.row((owner, key)), other.histories.row((owner, key)))
  }
}

spec fn State.has_same_chunks(self, other: State, owner: Str, written: Revision) -> Bool {
  every index: Int {
    identical(@bodies.row((owner, written, index)), other.bodies.row((owner, written, index)))
  }
}

// That's its own row, its sweep, its parts and its receipts.
spec fn State.has_same_export(self, other: State, owner: Str, id: ExportId) -> Bool {
  identical(@exports.row((owner, id)), other.exports.row((owner, id)))
    and identical(@sweeps.row((owner, id)), other.sweeps.row((owner, id)))
    and @has_same_parts(other, owner, id)
    and @has_same_receipts(other, owner, id)
}

pub spec fn State.has_same_parts(self, other: State, owner: Str, id: ExportId) -> Bool {
  every number: PartNumber {
    identical(@parts.row((owner, id, number)), other.parts.row((owner, id, number)))
  }
}

pub spec fn State.has_same_receipts(self, other: State, owner: Str, id: ExportId) -> Bool {
  every number: PartNumber {
    identical(@receipts.row((owner, id, number)), other.receipts.row((owner, id, number)))
  }
}

// **Accounts are apart.** Nothing of anyone else's has changed since `earlier`.
pub spec fn State.changes_only(self, earlier: State, owner: Str) -> Bool {
  every other: Text {
    if other != owner { @has_same_account(earlier, other) }
  }
}

// ## Records that read as they did

// Whether the record is now what it was in `earlier`.
pub spec fn State.keeps_current_record(self, earlier: State, owner: Str, key: RecordKey) -> Bool {
  @record_now(owner, key) == earlier.record_now(owner, key)
}

// **Bodies stay.** Each version that's still held has the body that it had in `earlier`.
pub spec fn State.keeps_bodies(self, earlier: State, owner: Str) -> Bool {
  opaque
  every key: RecordKey, version: Version {
    if @holds(owner, key, version) and earlier.holds(owner, key, version) {
      @stored_body(owner, version) == earlier.stored_body(owner, version)
    }
  }
}

// **Exports don't move.** The record is as it was in `earlier`, at the moment and closing time of
// each export that covers it. Those are revisions that the account has already reached.
spec fn State.keeps_record_for_all_exports(
  self,
  earlier: State,
  owner: Str,
  key: RecordKey,
) -> Bool {
  every id: ExportId, revision: Revision {
    if earlier.is_pinned_by(owner, id, key, revision)
        and revision <= earlier.account(owner).revision {
      @record_at(owner, key, revision) == earlier.record_at(owner, key, revision)
    }
  }
}

// Whether every record under the prefix has the same version and body at this revision as it had in
// `earlier`.
pub spec fn State.keeps_records_at_revision(
  self,
  earlier: State,
  owner: Str,
  prefix: KeyPrefix?,
  revision: Revision,
) -> Bool {
  opaque
  every key: RecordKey {
    if is_under(key, prefix) {
      @record_at(owner, key, revision) == earlier.record_at(owner, key, revision)
        and if @record_at(owner, key, revision) is some(version) {
          @stored_body(owner, version) == earlier.stored_body(owner, version)
        } else {
          true
        }
    }
  }
}

// Whether the records under this export's prefix are kept, at each revision that it reads.
spec fn State.keeps_records_read_by(self, earlier: State, owner: Str, export: Export) -> Bool {
  prefix = export.snapshot.prefix
  @keeps_records_at_revision(earlier, owner, prefix, 0)
    and @keeps_records_at_revision(earlier, owner, prefix, export.snapshot.to)
    and if export.supplement is some(closed) {
      @keeps_records_at_revision(earlier, owner, prefix, closed.to)
    } else {
      true
    }
}

// ## Exports that stay

// **An export stays as it was,** unless it's dropped: its row, its parts and the records it reads.
pub spec fn State.keeps_whole_export(self, earlier: State, owner: Str, id: ExportId) -> Bool {
  was = earlier.exports.row((owner, id)) else return true
  now = @exports.row((owner, id)) else return true
  now.continues(was)
    and @keeps_parts(earlier, owner, id)
    and @keeps_records_read_by(earlier, owner, was)
}

pub spec fn State.keeps_parts(self, earlier: State, owner: Str, id: ExportId) -> Bool {
  every number: PartNumber {
    if earlier.parts.row((owner, id, number)) is some(part) {
      identical(@parts.row((owner, id, number)), some(part))
    }
  }
}

// **Only DROP and ERASE end an export.** `keeps_whole_export` says nothing of one that has gone.
pub spec fn State.drops_nothing(self, earlier: State, owner: Str) -> Bool {
  every id: ExportId {
    earlier.exports.row((owner, id)) is none or @exports.row((owner, id)) is not none
  }
}

// Whether the export is untouched, or has been dropped.
pub spec fn State.at_most_drops(self, earlier: State, owner: Str, id: ExportId) -> Bool {
  @has_same_export(earlier, owner, id)
    or (earlier.exports.row((owner, id)) is not none
      and @exports.row((owner, id)) is none
      and @sweeps.row((owner, id)) is not none)
}

// ## Writes and pruning

// **A write touches one record.** It leaves the account valid, and leaves alone its other records,
// its exports and what they read, its receipts, its standing, and every other account.
pub spec fn State.writes_only(self, earlier: State, owner: Str, key: RecordKey) -> Bool {
  @changes_only(earlier, owner)
    and @histories.differs_only_at(earlier.histories, (owner, key))
    and @drops_nothing(earlier, owner)
    and @keeps_record_for_all_exports(earlier, owner, key)
    and identical(@receipts, earlier.receipts)
    and @account(owner).standing == earlier.account(owner).standing
    and (not earlier.has_valid_records(owner)
      or (@has_valid_records(owner) and @keeps_bodies(earlier, owner) and every other: RecordKey {
        other == key or @keeps_current_record(earlier, owner, other)
      }))
}

// Whether a write has saved the account's next revision and any new body, and only has to save
// `past` as the record's history.
spec fn State.has_begun_write(
  self,
  earlier: State,
  owner: Str,
  key: RecordKey,
  past: History,
) -> Bool {
  (was, now) = (earlier.account(owner), @account(owner))
  identical(self, State { ..earlier, accounts: @accounts, bodies: @bodies })
    and @changes_only(earlier, owner)
    and was.standing is :active
    and now.revision == was.revision + 1
    and now == Account { ..was, revision: now.revision, records: now.records, bytes: now.bytes }
    and (not earlier.has_valid_records(owner) or past.is_valid(now.revision))
    and (every revision: Revision {
      if revision <= was.revision {
        past.at(revision) == earlier.record_at(owner, key, revision)
          and @has_same_chunks(earlier, owner, revision)
      }
    })
    and every version: Version {
      if past.holds(version) and not earlier.holds(owner, key, version) {
        version.written == now.revision and @has_body(owner, version)
      }
    }
}

// Whether the record now holds some of the versions in `past`, and only the others' bodies went.
spec fn State.only_prunes_history(
  self,
  earlier: State,
  owner: Str,
  key: RecordKey,
  past: History,
) -> Bool {
  opaque
  (every other: RecordKey {
    other == key or identical(@histories.row((owner, other)), earlier.histories.row((owner, other)))
  })
    and (every version: Version {
      if @holds(owner, key, version) {
        past.holds(version) and @has_same_chunks(earlier, owner, version.written)
      }
    })
    and every written: Revision {
      @has_same_chunks(earlier, owner, written)
        or any own: Version { past.holds(own) and own.written == written }
    }
}
