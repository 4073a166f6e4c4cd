// Removing the old versions that no export needs, after a write or in a sweep.
part of state

// For each change, since the store holds the bodies that it removes. Any one body has to fit.
const max_pruned_bytes = 2 * records.max_body_size

// The revisions at which the account's exports read this record.
fn State.pins(self, owner: Str, key: RecordKey) -> List<Revision> {
  claim @has_pins_in(owner, key, result)

  pins_of(@exports_of(owner), key)
}

// Saves a history that has just been pruned, and removes the bodies of the versions that it forgot.
fn State.save_history(
  edit self,
  owner: Str,
  key: RecordKey,
  take past: History,
  forgotten: [Version],
) {
  claim @changes_only(old self, owner)
  claim identical(self, State { ..old self, histories: @histories, bodies: @bodies })
  claim @histories.differs_only_at(old @histories, (owner, key))
  claim every revision: Revision { @record_at(owner, key, revision) == (old past).at(revision) }
  claim every version: Version { @holds(owner, key, version) == (old past).holds(version) }
  claim if (old past).is_valid(@account(owner).revision) { @has_valid_history(owner, key) }
  claim every written: Revision {
    @has_same_chunks(old self, owner, written) or any gone in forgotten { gone.written == written }
  }

  for version in forgotten { @remove_body(owner, version) }
  if past.versions().is_empty() {
    @histories.remove((owner, key))
  } else {
    @histories.put((owner, key), past)
  }
}

// Removes the versions that are no longer needed from a batch of records, which in an erased
// account is all of them. Returns the key at which the next batch starts, or none if this one
// reached the last record under the prefix.
pub fn State.prune(
  edit self,
  owner: Str,
  start: RecordKey,
  batch_size: Int,
  prefix: KeyPrefix? = none,
) -> RecordKey? {
  // **A sweep keeps the current records,** unless the account has been erased.
  spec is_erased = (old self).is_erased(owner)
  claim if (old self).has_valid_records(owner) {
    @has_valid_records(owner)
      and @keeps_bodies(old self, owner)
      and (is_erased or every key: RecordKey { @keeps_current_record(old self, owner, key) })
  }

  claim identical(self, State { ..old self, histories: @histories, bodies: @bodies })
  claim @changes_only(old self, owner)
  claim is_erased or every key: RecordKey { @keeps_record_for_all_exports(old self, owner, key) }
  claim @follows(old self, owner) by { change_of_records_follows(self, old self, owner) }

  account = @account(owner)
  exports = @exports_of(owner)  // Once for the batch, where `pins` would read them for each record.
  rows = @histories_under(owner, prefix, start, batch_size + 1)
  var room = max_pruned_bytes
  for visited, (key, stored) in rows {
    // What the claims say of the whole batch is true after each record.
    invariant @is_pruned_from(old self, owner)
    invariant every i in visited..rows.size {
      identical(@histories.row((owner, rows[i].0)), some(rows[i].1))
    }

    if visited == batch_size { return key }
    var past = stored
    if account.standing is :erased { past.delete(account.revision) }
    spec unpruned = past
    pins = pins_of(exports, key)
    prove @has_pins_in(owner, key, pins)
    pruned = past.prune(pins, room)

    // Most records have nothing to free, and their rows aren't written again.
    if not pruned.forgotten.is_empty() {
      spec ready = self
      prove identical(@histories.row((owner, key)), some(stored))
      @save_history(owner, key, past, pruned.forgotten)
      proof pruning_goes_on(self, ready, old self, owner, key, unpruned)
    }

    if pruned.has_more { return key }
    room -= pruned.forgotten.sum(version => Int(version.size))
  }

  none
}

// Up to `count` of the account's histories under the prefix, from `start` on.
fn State.histories_under(
  self,
  owner: Str,
  prefix: KeyPrefix?,
  start: RecordKey,
  count: Int,
) -> List<(RecordKey, History)> {
  claim every i in 0..result.size {
    identical(@histories.row((owner, result[i].0)), some(result[i].1))
      and every j in 0..i { result[j].0 < result[i].0 }
  }

  var found = List<(RecordKey, History)>()
  first = first_key_to_visit(start, prefix)
  for row in @histories.all().under(owner).from((owner, first)).limit(count) {
    invariant every later: RecordKey {
      if _rest.rows_left().has((owner, later)) {
        every earlier in found { earlier.0 < later }
      }
    }

    (_, key) = row.key()
    if not has_prefix(key, prefix) { break }
    found.push((key, row.value()))
  }

  found
}
