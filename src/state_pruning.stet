// Removing the old versions that no export needs, after a write or in a sweep.
part of state

// For each change, since the store holds the bodies that it removes. Any one body has to fit.
const max_pruned_bytes = 2 * records.max_body_size

// The revisions at which the account's exports read this record.
fn State.pins(self, owner: Str, key: RecordKey) -> List<Revision> {
  claim every id: ExportId {
    if @exports.row((owner, id)) is some(export) and is_under(key, export.snapshot.prefix) {
      result.has(export.snapshot.to)
        and (if export.supplement is some(closed) { result.has(closed.to) } else { true })
    }
  }

  @exports.all().under(owner).values().flat_map(export => export.pins(key))
}

// Saves the history without its unneeded versions, and removes their bodies, up to `room` bytes.
// There are only more than that after a DROP, whose sweep has yet to finish with this record.
fn State.save_history(
  edit self,
  owner: Str,
  key: RecordKey,
  take past: History,
  room: Int = max_pruned_bytes,
) {
  claim @changes_only(old self, owner)
  claim @histories.differs_only_at(old @histories, (owner, key))
  claim every id: ExportId, revision: Revision {
    if @is_pinned_by(owner, id, key, revision) {
      @record_at(owner, key, revision) == (old past).at(revision)
    }
  }

  claim identical(self, State { ..old self, histories: @histories, bodies: @bodies })
  claim if (old past).is_valid(@account(owner).revision) {
    @record_now(owner, key) == (old past).at(@account(owner).revision)
      and @has_valid_history(owner, key)
  }

  claim every version: Version {
    if @holds(owner, key, version) { (old past).holds(version) }
  }

  claim if (old past).is_valid(@account(owner).revision) {
    @keeps_some(old self, owner, key, old past)
  }

  forgotten = past.prune(@pins(owner, key), room)
  for version in forgotten {
    invariant every written: Revision {
      @has_same_chunks(old self, owner, written)
        or any gone in forgotten { gone.written == written }
    }

    @remove_body(owner, version)
  }

  if past.versions().is_empty() {
    @histories.remove((owner, key))
  } else {
    @histories.put((owner, key), past)
  }
}

// Removes the versions that are no longer needed from a batch of records, which in an erased
// account is all of them. Returns the key at which the next batch starts, or none if this one
// reached the last record under the prefix.
pub fn State.prune(
  edit self,
  owner: Str,
  start: RecordKey,
  batch_size: Int,
  prefix: KeyPrefix? = none,
) -> RecordKey? {
  // **A sweep keeps the current records,** unless the account has been erased.
  spec is_erased = (old self).is_erased(owner)
  claim if (old self).has_valid_records(owner) {
    @has_valid_records(owner)
      and @keeps_bodies(old self, owner)
      and (is_erased or every key: RecordKey { @keeps_current(old self, owner, key) })
  }

  claim identical(self, State { ..old self, histories: @histories, bodies: @bodies })
  claim @changes_only(old self, owner)
  claim is_erased or every key: RecordKey { @keeps_exported(old self, owner, key) }
  claim @follows(old self, owner) by { change_of_records_follows(self, old self, owner) }

  account = @account(owner)
  exports = @exports.all().under(owner).values()
  rows = @histories.all()
    .under(owner)
    .with_prefix((owner, prefix else ""))
    .from((owner, start))
    .limit(batch_size + 1)
    .to_list()
  var room = max_pruned_bytes
  for visited, ((_, key), stored) in rows {
    // What the claims say of the whole batch is true after each record.
    invariant @is_pruned_from(old self, owner)
    invariant every i in visited..rows.size {
      identical(@histories.row(rows[i].0), some(rows[i].1))
    }

    if visited == batch_size { return key }
    var past = stored
    if account.standing is :erased { past.delete(account.revision) }
    unneeded = past.unneeded(exports.flat_map(export => export.pins(key)))
    if unneeded.is_empty() { continue }

    spec ready = self
    spec unpruned = past
    prove identical(@histories.row((owner, key)), some(stored))
    @save_history(owner, key, past, room)
    proof pruning_goes_on(self, ready, old self, owner, key, unpruned)

    room -= unneeded.sum(version => Int(version.size))
    if room < 0 { return key }  // Some of its versions are left for the next batch.
  }

  none
}
