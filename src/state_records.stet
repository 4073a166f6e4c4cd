// Reading and writing an account's current records.
part of state

// Quotas for each account.
const max_records = 1_000_000
const max_bytes = 16 << 30

fn State.history_of(self, owner: Str, key: RecordKey) -> History {
  @histories.get((owner, key)) else History.new()
}

pub fn State.current(self, owner: Str, key: RecordKey) -> Version {
  claim if not @is_erased(owner) and @record_now(owner, key) is some(version) {
    succeeds and result == version
  } else {
    fails
  }

  account = @account(owner)
  account.check_present()
  @history_of(owner, key).at(account.revision) else fail Rejection.missing
}

pub fn State.put(edit self, owner: Str, key: RecordKey, bytes: [u8]) {
  // **A write takes effect,** unless the account is frozen or erased, or would go over a quota.
  spec previous = (old self).record_now(owner, key)
  claim fails
    == ((old self).account(owner).standing is not :active
      or (old self).account(owner).records + (if previous is none { 1 } else { 0 }) > 1_000_000
      or (old self).account(owner).bytes - (previous?.size else 0) + bytes.size > (16 << 30))
  claim if fails { identical(self, old self) }
  claim if succeeds and (old self).has_valid_records(owner) {
    @record_now(owner, key) is some(saved)
      and saved.written > (old self).account(owner).revision
      and saved.size == bytes.size
      and saved.checksum == sha256.sha256_of(bytes)
      and @stored_body(owner, saved) == bytes
  }

  // **The totals follow the records,** here and in `delete`.
  spec was = (old self).account(owner)
  claim if succeeds {
    @account(owner).records == was.records + (if previous is none { 1 } else { 0 })
      and @account(owner).bytes == was.bytes - (previous?.size else 0) + bytes.size
  }

  claim @writes_only(old self, owner, key)
  claim if succeeds { @follows(old self, owner) }

  var account = @account(owner), past = @history_of(owner, key)
  account.check_writable()
  if past.at(account.revision) is some(replaced) { account.subtract(replaced) }
  if account.records >= max_records or bytes.size > max_bytes - account.bytes {
    fail Rejection.quota
  }

  account.revision += 1
  account.records += 1
  account.bytes += bytes.size
  version = Version { written: account.revision, size: bytes.size, checksum: sha256.sha256(bytes) }
  past.put(version)

  @accounts.put(owner, account)
  @save_body(owner, version, bytes)
  @finish_write(owner, key, past, proof_only(old self))
}

pub fn State.delete(edit self, owner: Str, key: RecordKey) {
  // **A deletion takes effect,** if there's such a record and the account isn't frozen or erased.
  claim fails
    == ((old self).account(owner).standing is not :active
      or (old self).record_now(owner, key) is none)
  claim if fails { identical(self, old self) }
  claim if succeeds and (old self).has_valid_records(owner) { @record_now(owner, key) is none }
  claim if succeeds and (old self).record_now(owner, key) is some(deleted) {
    @account(owner).records == (old self).account(owner).records - 1
      and @account(owner).bytes == (old self).account(owner).bytes - deleted.size
  }

  claim @writes_only(old self, owner, key)
  claim if succeeds { @follows(old self, owner) }

  var account = @account(owner), past = @history_of(owner, key)
  account.check_writable()
  account.subtract(past.at(account.revision) else fail Rejection.missing)
  account.revision += 1
  past.delete(account.revision)

  @accounts.put(owner, account)
  @finish_write(owner, key, past, proof_only(old self))
}

// Saves the history that a write has added to, without its unneeded versions. Those only come to
// more than `max_pruned_bytes` after a DROP, whose sweep will then remove the rest.
//
// `before` is the state from before the write. It lets this prove what PUT and DELETE both claim.
fn State.finish_write(
  edit self,
  owner: Str,
  key: RecordKey,
  take past: History,
  before: ProofOnly<State>,
) {
  proved require @has_begun_write(before, owner, key, past)

  claim @writes_only(before, owner, key)
  claim @follows(before, owner) by { write_follows(self, before, owner, key) }
  claim identical(self, State { ..old self, histories: @histories, bodies: @bodies })
  claim if before.has_valid_records(owner) {
    latest = (old past).at(@account(owner).revision)
    @record_now(owner, key) == latest
      and if latest is some(version) {
        @has_same_chunks(old self, owner, version.written)
      } else {
        true
      }
  }

  spec unpruned = past
  pruned = past.prune(@pins(owner, key), max_pruned_bytes)
  @save_history(owner, key, past, pruned.forgotten)

  prove @keeps_record_for_all_exports(before, owner, key)
  prove if before.has_valid_records(owner) {
    @has_valid_bodies(owner) and @keeps_bodies(before, owner)
  } by {
    saving_keeps_bodies(self, old self, before, owner, key, unpruned)
  }
}

fn Account.subtract(edit self, version: Version) {
  @records -= 1
  @bytes -= version.size
}
