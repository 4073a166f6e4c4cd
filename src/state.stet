// The stored data. state_rules.stet has the rules that every change to it has to follow.
part state_rules, state_spec, state_lemmas, export_spec, export_lemmas, leaving_spec, leaving_lemmas

import sha256
import server/saved_state
import server/store
import ./entries {
  Change, count_done, Entry, index_of, is_between, is_in_key_order, records_gained, total_size,
}
import ./export { Export, ExportId, PartNumber, Planning, Scope, Section }
import ./history { History, Revision, Version }
import ./planner { are_cut_from, end_of_first, Part, PartLimit }
import ./receipts { Receipt }
import ./records { is_under, KeyPrefix, RecordKey }
import ./rejection { Rejection }
import ./sweeping { Sweep }

// Quotas for each account.
const max_records = 1_000_000
const max_bytes = 16 << 30

// Long work goes through this many rows at a time, so that other clients get a turn.
pub const usual_batch_size = 1_000

// For each change, since the store holds the bodies that it removes. Any one body has to fit.
const max_pruned_bytes = 2 * records.max_body_size

pub type Standing =
  | active
  | leaving(ExportId)  // Frozen at this export's closing time.
  | erased             // The row stays, so that the name isn't used again.

pub data Account {
  revision: Revision = 0,  // At revision 0, every account is empty.
  records: Int = 0,
  bytes: Int = 0,
  last_export: ExportId = 0,
  standing: Standing = :active,
}

pub fn Account.check_present(self) {
  if @standing is :erased { fail Rejection.gone }
}

fn Account.check_writable(self) {
  @check_present()
  if @standing is :leaving(_) { fail Rejection.frozen }
}

// A body is saved in chunks, since the store holds up everything else while it writes a large row.
pub const chunk_size = 512 << 10

data Chunk { bytes: List<u8> }

// The last chunk is never full, so even an empty body has one.
fn chunk_count(version: Version) -> Int { version.size / chunk_size + 1 }

// Every key begins with the name of the account that owns the row. Bodies are kept apart from
// histories, so that going through an account's records doesn't read them.
pub type State {
  accounts: store.Table<Text, Account> = store.Table(),
  pub readonly histories: store.Table<(Text, RecordKey), History, store.OnDisk> = store.Table(),
  pub readonly bodies: store.Table<(Text, Revision, Int), Chunk, store.OnDisk> = store.Table(),
  pub exports: store.Table<(Text, ExportId), Export> = store.Table(),
  pub parts: store.Table<(Text, ExportId, PartNumber), Part, store.OnDisk> = store.Table(),
  pub receipts: store.Table<(Text, ExportId, PartNumber), Receipt, store.OnDisk> = store.Table(),
  pub sweeps: store.Table<(Text, ExportId), Sweep> = store.Table(),
}

pub State is store.Tables

pub const database = saved_state.Database<State>.new()

pub fn State.new() -> State { State {} }

// ## Records

pub fn State.account(self, owner: Str) -> Account { @accounts.get(owner) else Account {} }

pub fn State.is_erased(self, owner: Str) -> Bool { @account(owner).standing is :erased }

pub fn State.mark_erased(edit self, owner: Str) {
  @accounts.put(owner, Account { ..@account(owner), records: 0, bytes: 0, standing: :erased })
}

pub fn State.set_standing(edit self, owner: Str, standing: Standing) {
  @accounts.put(owner, Account { ..@account(owner), standing })
}

fn State.history_of(self, owner: Str, key: RecordKey) -> History {
  @histories.get((owner, key)) else History.new()
}

pub fn State.body(self, owner: Str, version: Version) -> List<u8> {
  claim @stored_body(owner, version) == result

  var bytes = List<u8>()
  bytes.reserve(version.size)
  for index in 0..chunk_count(version) { bytes.extend(@chunk(owner, version, index).bytes) }
  bytes
}

// A body's bytes from `start` to the end of the chunk that it's in.
pub fn State.body_from(self, owner: Str, version: Version, start: Int) -> List<u8> {
  require 0 <= start <= version.size
  claim start + result.size <= version.size
  claim if @stored_body(owner, version) is some(whole) {
    start + result.size <= whole.size and result == whole[start..start + result.size]
  }

  copy @chunk(owner, version, start / chunk_size).bytes[start % chunk_size..]
}

fn State.chunk(self, owner: Str, version: Version, index: Int) -> Chunk {
  chunk =
    @bodies.get((owner, version.written, index)) else panic("a version that's kept has a body")
  if chunk.bytes.size != min(version.size - index * chunk_size, chunk_size) {
    panic("only a body's last chunk isn't full")
  }

  chunk
}

fn State.save_body(edit self, owner: Str, version: Version, bytes: [u8]) {
  claim if bytes.size == version.size { @stored_body(owner, version) == bytes }
  claim identical(self, State { ..old self, bodies: @bodies })
  claim every written: Revision {
    written == version.written or @has_same_chunks(old self, owner, written)
  }

  claim @changes_only(old self, owner)

  for index in 0..chunk_count(version) {
    invariant joined_chunks(@bodies, owner, version.written, index)
      == bytes.first_items(index * chunk_size)

    chunk = Chunk { bytes: bytes[index * chunk_size..].first_items(chunk_size) }
    @bodies.insert((owner, version.written, index), chunk)
  }
}

fn State.remove_body(edit self, owner: Str, version: Version) {
  claim identical(self, State { ..old self, bodies: @bodies })
  claim every written: Revision {
    written == version.written or @has_same_chunks(old self, owner, written)
  }

  claim @changes_only(old self, owner)

  for index in 0..chunk_count(version) { @bodies.remove((owner, version.written, index)) }
}

pub fn State.current(self, owner: Str, key: RecordKey) -> Version {
  claim if not @is_erased(owner) and @record_now(owner, key) is some(version) {
    succeeds and result == version
  } else {
    fails
  }

  account = @account(owner)
  account.check_present()
  @history_of(owner, key).at(account.revision) else fail Rejection.missing
}

pub fn State.put(edit self, owner: Str, key: RecordKey, bytes: [u8]) {
  // **A write takes effect,** unless the account is frozen or erased, or would go over a quota.
  spec previous = (old self).record_now(owner, key)
  claim fails
    == ((old self).account(owner).standing is not :active
      or (old self).account(owner).records + (if previous is none { 1 } else { 0 }) > 1_000_000
      or (old self).account(owner).bytes - (previous?.size else 0) + bytes.size > (16 << 30))
  claim if fails { identical(self, old self) }
  claim if succeeds and (old self).has_valid_records(owner) {
    @record_now(owner, key) is some(saved)
      and saved.written > (old self).account(owner).revision
      and saved.size == bytes.size
      and saved.checksum == sha256.sha256_of(bytes)
      and @stored_body(owner, saved) == bytes
  }

  // **The totals follow the records,** here and in `delete`.
  spec was = (old self).account(owner)
  claim if succeeds {
    @account(owner).records == was.records + (if previous is none { 1 } else { 0 })
      and @account(owner).bytes == was.bytes - (previous?.size else 0) + bytes.size
  }

  claim if (old self).has_valid_records(owner) {
    @has_valid_records(owner)
      and @keeps_bodies(old self, owner)
      and every other: RecordKey { other == key or @keeps_current(old self, owner, other) }
  }

  claim @changes_only(old self, owner)
  claim @drops_nothing(old self, owner)
  claim identical(@receipts, old @receipts)
  claim @account(owner).standing == (old self).account(owner).standing
  claim @keeps_exported(old self, owner, key)
  claim @histories.differs_only_at(old @histories, (owner, key))
  claim if succeeds { @follows(old self, owner) } by { write_follows(self, old self, owner, key) }

  var account = @account(owner), past = @history_of(owner, key)
  account.check_writable()
  if past.at(account.revision) is some(replaced) { account.subtract(replaced) }
  if account.records >= max_records or bytes.size > max_bytes - account.bytes {
    fail Rejection.quota
  }

  account.revision += 1
  account.records += 1
  account.bytes += bytes.size
  version = Version { written: account.revision, size: bytes.size, checksum: sha256.sha256(bytes) }
  past.put(version)

  @accounts.put(owner, account)
  @save_body(owner, version, bytes)
  spec ready = self
  spec unpruned = past
  prove every revision: Revision {
    if revision < account.revision {
      past.at(revision) == (old self).record_at(owner, key, revision)
    }
  }

  @save_history(owner, key, past)
  prove @keeps_exported(old self, owner, key)
  prove if (old self).has_valid_records(owner) {
    @has_valid_bodies(owner) and @keeps_bodies(old self, owner)
  } by {
    saving_keeps_bodies(self, ready, old self, owner, key, unpruned)
  }
}

pub fn State.delete(edit self, owner: Str, key: RecordKey) {
  // **A deletion takes effect,** if there's such a record and the account isn't frozen or erased.
  claim fails
    == ((old self).account(owner).standing is not :active
      or (old self).record_now(owner, key) is none)
  claim if fails { identical(self, old self) }
  claim if succeeds and (old self).has_valid_records(owner) { @record_now(owner, key) is none }
  claim if succeeds and (old self).record_now(owner, key) is some(deleted) {
    @account(owner).records == (old self).account(owner).records - 1
      and @account(owner).bytes == (old self).account(owner).bytes - deleted.size
  }

  claim if (old self).has_valid_records(owner) {
    @has_valid_records(owner)
      and @keeps_bodies(old self, owner)
      and every other: RecordKey { other == key or @keeps_current(old self, owner, other) }
  }

  claim @changes_only(old self, owner)
  claim @drops_nothing(old self, owner)
  claim identical(@receipts, old @receipts)
  claim @account(owner).standing == (old self).account(owner).standing
  claim @keeps_exported(old self, owner, key)
  claim @histories.differs_only_at(old @histories, (owner, key))
  claim if succeeds { @follows(old self, owner) } by { write_follows(self, old self, owner, key) }

  var account = @account(owner), past = @history_of(owner, key)
  account.check_writable()
  account.subtract(past.at(account.revision) else fail Rejection.missing)
  account.revision += 1
  past.delete(account.revision)

  @accounts.put(owner, account)
  spec ready = self
  spec unpruned = past

  // The deletion changes nothing at an earlier revision, which is where exports read.
  prove every revision: Revision {
    if revision < account.revision {
      past.at(revision) == (old self).record_at(owner, key, revision)
    }
  }

  @save_history(owner, key, past)
  prove if (old self).has_valid_records(owner) {
    @has_valid_bodies(owner) and @keeps_bodies(old self, owner)
  } by {
    saving_keeps_bodies(self, ready, old self, owner, key, unpruned)
  }
}

fn Account.subtract(edit self, version: Version) {
  @records -= 1
  @bytes -= version.size
}

// Saves the history without its unneeded versions, and removes their bodies, up to `room` bytes.
// There are only more than that after a DROP, whose sweep has yet to finish with this record.
fn State.save_history(
  edit self,
  owner: Str,
  key: RecordKey,
  take past: History,
  room: Int = max_pruned_bytes,
) {
  claim @changes_only(old self, owner)
  claim @histories.differs_only_at(old @histories, (owner, key))
  claim every id: ExportId, revision: Revision {
    if @is_pinned_by(owner, id, key, revision) {
      @record_at(owner, key, revision) == (old past).at(revision)
    }
  }

  claim identical(self, State { ..old self, histories: @histories, bodies: @bodies })
  claim if (old past).is_valid(@account(owner).revision) {
    @record_now(owner, key) == (old past).at(@account(owner).revision)
      and @has_valid_history(owner, key)
  }

  claim every version: Version {
    if @holds(owner, key, version) { (old past).holds(version) }
  }

  claim if (old past).is_valid(@account(owner).revision) {
    @keeps_some(old self, owner, key, old past)
  }

  forgotten = past.prune(@pins(owner, key), room)
  for version in forgotten {
    invariant every written: Revision {
      @has_same_chunks(old self, owner, written)
        or any gone in forgotten { gone.written == written }
    }

    @remove_body(owner, version)
  }

  if past.versions().is_empty() {
    @histories.remove((owner, key))
  } else {
    @histories.put((owner, key), past)
  }
}

// Removes the versions that are no longer needed from a batch of records, which in an erased
// account is all of them. Returns the key at which the next batch starts, or none if this one
// reached the last record under the prefix.
pub fn State.prune(
  edit self,
  owner: Str,
  start: RecordKey,
  batch_size: Int,
  prefix: KeyPrefix? = none,
) -> RecordKey? {
  // **A sweep keeps the current records,** unless the account has been erased.
  spec is_erased = (old self).is_erased(owner)
  claim if (old self).has_valid_records(owner) {
    @has_valid_records(owner)
      and @keeps_bodies(old self, owner)
      and (is_erased or every key: RecordKey { @keeps_current(old self, owner, key) })
  }

  claim identical(self, State { ..old self, histories: @histories, bodies: @bodies })
  claim @changes_only(old self, owner)
  claim is_erased or every key: RecordKey { @keeps_exported(old self, owner, key) }
  claim @follows(old self, owner) by { change_of_records_follows(self, old self, owner) }

  account = @account(owner)
  exports = @exports.all().under(owner).values()
  rows = @histories.all()
    .under(owner)
    .with_prefix((owner, prefix else ""))
    .from((owner, start))
    .limit(batch_size + 1)
    .to_list()
  var room = max_pruned_bytes
  for visited, ((_, key), stored) in rows {
    // What the claims say of the whole batch is true after each record.
    invariant @is_pruned_from(old self, owner)
    invariant every i in visited..rows.size {
      identical(@histories.row(rows[i].0), some(rows[i].1))
    }

    if visited == batch_size { return key }
    var past = stored
    if account.standing is :erased { past.delete(account.revision) }
    unneeded = past.unneeded(exports.flat_map(export => export.pins(key)))
    if unneeded.is_empty() { continue }

    spec ready = self
    spec unpruned = past
    prove identical(@histories.row((owner, key)), some(stored))
    @save_history(owner, key, past, room)
    proof pruning_goes_on(self, ready, old self, owner, key, unpruned)

    room -= unneeded.sum(version => Int(version.size))
    if room < 0 { return key }  // Some of its versions are left for the next batch.
  }

  none
}

// ## Exports

pub fn State.export(self, owner: Str, id: ExportId) -> Export {
  if @exports.get((owner, id)) is some(export) { return export }
  @account(owner).check_present()
  fail Rejection.missing
}

pub fn State.part(self, owner: Str, id: ExportId, number: PartNumber) -> Part {
  _ = @export(owner, id)  // A dropped export's parts stay in the table until they're swept.
  @parts.get((owner, id, number)) else fail Rejection.missing
}

// Whether each part that has been planned has a receipt. Counting them doesn't read the rows.
pub fn State.has_all_receipts(self, owner: Str, id: ExportId, export: Export) -> Bool {
  // The store's counts stop at 2^50, which is far beyond the quotas.
  spec last = export.last_part()
  spec is_saved =
    @has_valid_export(owner, id) and identical(@exports.row((owner, id)), some(export))
  claim if is_saved and last < 1 << 50 { result == @has_receipts_through(owner, id, last) }
  claim if is_saved and result { @has_receipts_through(owner, id, last) }

  walk = @receipts.all().under((owner, id))
  spec rows = walk.rows_left()
  proof {
    if is_saved { counting_finds_any_gap(self, owner, id, last, rows) }
  }

  walk.count() == export.part_count()
}

// The revisions at which the account's exports read this record.
fn State.pins(self, owner: Str, key: RecordKey) -> List<Revision> {
  claim every id: ExportId {
    if @exports.row((owner, id)) is some(export) and is_under(key, export.snapshot.prefix) {
      result.has(export.snapshot.to)
        and (if export.supplement is some(closed) { result.has(closed.to) } else { true })
    }
  }

  @exports.all().under(owner).values().flat_map(export => export.pins(key))
}

pub fn State.new_export_id(edit self, owner: Str) -> ExportId {
  var account = @account(owner)
  account.last_export += 1
  @accounts.put(owner, account)
  account.last_export
}

// `next_key` is where the next batch starts, or none if this one reached the section's last record.
pub data Batch { entries: List<Entry>, next_key: RecordKey? }

// Returns a section's entries for up to `batch_size` records, in the order of their keys. It stops
// sooner once they take `enough_bytes`. Planning and building both read the section this way.
pub fn State.scan(
  self,
  owner: Str,
  section: Section,
  start: RecordKey,
  batch_size: Int,
  enough_bytes: Int = Int.max_value(),
) -> Batch {
  // **No record is skipped or repeated.** A batch is the section's entries from `start` to where
  // the next batch starts.
  spec all = @entries_between(owner, section.scope())
  claim index_of(all, start) <= count_done(all, result.next_key)
      and identical(
        result.entries,
        all[index_of(all, start)..count_done(all, result.next_key)],
      ) by {
    batch_is_a_slice(self, owner, section, start, result)
  }

  claim if result.entries.size > 0 {
    total_size(result.entries[..result.entries.size - 1]) < enough_bytes
  }

  claim if batch_size > 0 and enough_bytes > 0 and result.next_key is some(next) { next > start }

  // The keys that have a prefix are next to each other, from the prefix itself on.
  first = if section.prefix is some(prefix) and prefix > start { prefix } else { start }
  proof {
    if section.prefix is some(prefix) { records.keys_under_are_adjacent(prefix) }
  }

  var found = List<Entry>(), visited = 0, bytes = 0
  for row in @histories.all().under(owner).from((owner, first)) {
    invariant is_in_key_order(found)
    invariant every entry in found {
      entry.key >= start and @change_of(owner, entry.key, section.scope()) == entry.change
    }

    invariant every later: RecordKey {
      if _rest.rows_left().has((owner, later)) {
        every entry in found { entry.key < later }
      }
    }

    invariant every later: RecordKey {
      if _rest.rows_left().has((owner, later)) { visited == 0 or later > start }
    }

    invariant every other: RecordKey {
      if other >= start and @change_of(owner, other, section.scope()) is not none {
        _rest.rows_left().has((owner, other)) or any entry in found { entry.key == other }
      }
    }

    invariant bytes == total_size(found) and 0 <= found.size <= visited

    (_, key) = row.key()
    prove key >= first
    if section.prefix is some(prefix) and not key.starts_with(prefix) { break }
    if visited == batch_size or bytes >= enough_bytes {
      return Batch { entries: found, next_key: key }
    }

    visited += 1

    past = row.value()
    if entries.change_between(past.at(section.from), past.at(section.to)) is some(change) {
      entry = Entry { key, change }
      bytes += entry.size()
      found.push(entry)
    }
  }

  Batch { entries: found, next_key: none }
}
