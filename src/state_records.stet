// Reading and writing an account's current records.
part of state

// Quotas for each account.
const max_records = 1_000_000
const max_bytes = 16 << 30

fn State.history_of(self, owner: Str, key: RecordKey) -> History {
  @histories.get((owner, key)) else History.new()
}

pub fn State.current(self, owner: Str, key: RecordKey) -> Version {
  claim if not @is_erased(owner) and @record_now(owner, key) is some(version) {
    succeeds and result == version
  } else {
    fails
  }

  account = @account(owner)
  account.check_present()
  @history_of(owner, key).at(account.revision) else fail Rejection.missing
}

pub fn State.put(edit self, owner: Str, key: RecordKey, bytes: [u8]) {
  // **A write takes effect,** unless the account is frozen or erased, or would go over a quota.
  spec previous = (old self).record_now(owner, key)
  claim fails
    == ((old self).account(owner).standing is not :active
      or (old self).account(owner).records + (if previous is none { 1 } else { 0 }) > 1_000_000
      or (old self).account(owner).bytes - (previous?.size else 0) + bytes.size > (16 << 30))
  claim if fails { identical(self, old self) }
  claim if succeeds and (old self).has_valid_records(owner) {
    @record_now(owner, key) is some(saved)
      and saved.written > (old self).account(owner).revision
      and saved.size == bytes.size
      and saved.checksum == sha256.sha256_of(bytes)
      and @stored_body(owner, saved) == bytes
  }

  // **The totals follow the records,** here and in `delete`.
  spec was = (old self).account(owner)
  claim if succeeds {
    @account(owner).records == was.records + (if previous is none { 1 } else { 0 })
      and @account(owner).bytes == was.bytes - (previous?.size else 0) + bytes.size
  }

  claim if (old self).has_valid_records(owner) {
    @has_valid_records(owner)
      and @keeps_bodies(old self, owner)
      and every other: RecordKey { other == key or @keeps_current(old self, owner, other) }
  }

  claim @changes_only(old self, owner)
  claim @drops_nothing(old self, owner)
  claim identical(@receipts, old @receipts)
  claim @account(owner).standing == (old self).account(owner).standing
  claim @keeps_exported(old self, owner, key)
  claim @histories.differs_only_at(old @histories, (owner, key))
  claim if succeeds { @follows(old self, owner) } by { write_follows(self, old self, owner, key) }

  var account = @account(owner), past = @history_of(owner, key)
  account.check_writable()
  if past.at(account.revision) is some(replaced) { account.subtract(replaced) }
  if account.records >= max_records or bytes.size > max_bytes - account.bytes {
    fail Rejection.quota
  }

  account.revision += 1
  account.records += 1
  account.bytes += bytes.size
  version = Version { written: account.revision, size: bytes.size, checksum: sha256.sha256(bytes) }
  past.put(version)

  @accounts.put(owner, account)
  @save_body(owner, version, bytes)
  spec ready = self
  spec unpruned = past
  prove every revision: Revision {
    if revision < account.revision {
      past.at(revision) == (old self).record_at(owner, key, revision)
    }
  }

  @save_write(owner, key, past)
  prove @keeps_exported(old self, owner, key)
  prove if (old self).has_valid_records(owner) {
    @has_valid_bodies(owner) and @keeps_bodies(old self, owner)
  } by {
    saving_keeps_bodies(self, ready, old self, owner, key, unpruned)
  }
}

pub fn State.delete(edit self, owner: Str, key: RecordKey) {
  // **A deletion takes effect,** if there's such a record and the account isn't frozen or erased.
  claim fails
    == ((old self).account(owner).standing is not :active
      or (old self).record_now(owner, key) is none)
  claim if fails { identical(self, old self) }
  claim if succeeds and (old self).has_valid_records(owner) { @record_now(owner, key) is none }
  claim if succeeds and (old self).record_now(owner, key) is some(deleted) {
    @account(owner).records == (old self).account(owner).records - 1
      and @account(owner).bytes == (old self).account(owner).bytes - deleted.size
  }

  claim if (old self).has_valid_records(owner) {
    @has_valid_records(owner)
      and @keeps_bodies(old self, owner)
      and every other: RecordKey { other == key or @keeps_current(old self, owner, other) }
  }

  claim @changes_only(old self, owner)
  claim @drops_nothing(old self, owner)
  claim identical(@receipts, old @receipts)
  claim @account(owner).standing == (old self).account(owner).standing
  claim @keeps_exported(old self, owner, key)
  claim @histories.differs_only_at(old @histories, (owner, key))
  claim if succeeds { @follows(old self, owner) } by { write_follows(self, old self, owner, key) }

  var account = @account(owner), past = @history_of(owner, key)
  account.check_writable()
  account.subtract(past.at(account.revision) else fail Rejection.missing)
  account.revision += 1
  past.delete(account.revision)

  @accounts.put(owner, account)
  spec ready = self
  spec unpruned = past

  // The deletion changes nothing at an earlier revision, which is where exports read.
  prove every revision: Revision {
    if revision < account.revision {
      past.at(revision) == (old self).record_at(owner, key, revision)
    }
  }

  @save_write(owner, key, past)
  prove if (old self).has_valid_records(owner) {
    @has_valid_bodies(owner) and @keeps_bodies(old self, owner)
  } by {
    saving_keeps_bodies(self, ready, old self, owner, key, unpruned)
  }
}

// Saves the history that a write has added to, without its unneeded versions. They only pass the
// limit after a DROP, whose sweep has yet to finish with this record and will remove the rest.
fn State.save_write(edit self, owner: Str, key: RecordKey, take past: History) {
  claim @changes_only(old self, owner)
  claim @histories.differs_only_at(old @histories, (owner, key))
  claim every id: ExportId, revision: Revision {
    if @is_pinned_by(owner, id, key, revision) {
      @record_at(owner, key, revision) == (old past).at(revision)
    }
  }

  claim identical(self, State { ..old self, histories: @histories, bodies: @bodies })
  claim if (old past).is_valid(@account(owner).revision) {
    @record_now(owner, key) == (old past).at(@account(owner).revision)
      and @has_valid_history(owner, key)
  }

  claim every version: Version {
    if @holds(owner, key, version) { (old past).holds(version) }
  }

  claim if (old past).is_valid(@account(owner).revision) {
    @keeps_some(old self, owner, key, old past)
  }

  pruned = past.prune(@pins(owner, key), max_pruned_bytes)
  @save_history(owner, key, past, pruned.forgotten)
}

fn Account.subtract(edit self, version: Version) {
  @records -= 1
  @bytes -= version.size
}
