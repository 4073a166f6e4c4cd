// The terms in which claims describe an account's records, bodies and sections. None of this runs.
part of state

// ## Records

// A record as it stood at a revision.
pub spec fn State.record_at(self, owner: Str, key: RecordKey, revision: Revision) -> Version? {
  if @histories.row((owner, key)) is some(past) { past.at(revision) } else { none }
}

spec fn State.is_pinned_by(
  self,
  owner: Str,
  id: ExportId,
  key: RecordKey,
  revision: Revision,
) -> Bool {
  @exports.row((owner, id)) is some(export)
    and is_under(key, export.snapshot.prefix)
    and (revision == export.snapshot.to or revision == export.supplement?.to)
}

// Whether the list has every revision at which one of the account's exports reads the record.
spec fn State.has_pins_in(self, owner: Str, key: RecordKey, pins: [Revision]) -> Bool {
  every id: ExportId {
    if @exports.row((owner, id)) is some(export) and is_under(key, export.snapshot.prefix) {
      pins.has(export.snapshot.to)
        and (if export.supplement is some(closed) { pins.has(closed.to) } else { true })
    }
  }
}

pub spec fn State.record_now(self, owner: Str, key: RecordKey) -> Version? {
  @record_at(owner, key, @account(owner).revision)
}

// ## Bodies

type Bodies = store.Table<(Text, Revision, Int), Chunk, store.OnDisk>

// The first `count` chunks that a PUT saved, joined together. It's none if one is missing or too
// large, or if one before the last isn't full.
spec fn joined_chunks(bodies: Bodies, owner: Str, written: Revision, count: Int) -> List<u8>? {
  if count <= 0 { return [] }
  chunk = try bodies.row((owner, written, try Int.of(count - 1)))
  earlier = try joined_chunks(bodies, owner, written, count - 1)
  if earlier.size != (count - 1) * chunk_size or chunk.bytes.size > chunk_size { return none }
  earlier + chunk.bytes
}

pub spec fn State.stored_body(self, owner: Str, version: Version) -> List<u8>? {
  opaque
  joined_chunks(@bodies, owner, version.written, chunk_count(version))
}

// Whether the version's whole body is there, with the size and checksum that the version gives.
pub spec fn State.has_body(self, owner: Str, version: Version) -> Bool {
  @stored_body(owner, version) is some(bytes)
    and bytes.size == version.size
    and sha256.sha256_of(bytes) == version.checksum
}

pub spec fn State.holds(self, owner: Str, key: RecordKey, version: Version) -> Bool {
  @histories.row((owner, key)) is some(past) and past.holds(version)
}

// ## Sections

pub spec fn State.change_of(self, owner: Str, key: RecordKey, scope: Scope) -> Change? {
  opaque

  claim if result is not none { @histories.row((owner, key)) is not none }

  if not is_under(key, scope.prefix) { return none }
  entries.change_between(@record_at(owner, key, scope.from), @record_at(owner, key, scope.to))
}

// Whether the run has one entry for each record in the scope that has changed, and no others.
pub spec fn State.is_listed_by(self, owner: Str, scope: Scope, run: [Entry]) -> Bool {
  is_in_key_order(run)
    and (every entry in run { @change_of(owner, entry.key, scope) == entry.change })
    and every key: RecordKey {
      @change_of(owner, key, scope) is none or any entry in run { entry.key == key }
    }
}

// The same for just the keys from `start` up to where the next batch starts.
spec fn State.is_listed_in_part_by(
  self,
  owner: Str,
  section: Section,
  start: RecordKey,
  batch: Batch,
) -> Bool {
  is_in_key_order(batch.entries)
    and (if batch.next_key is some(next) { next >= start } else { true })
    and (every entry in batch.entries {
      is_between(entry.key, start, batch.next_key)
        and @change_of(owner, entry.key, section.scope()) == entry.change
    })
    and every key: RecordKey {
      if is_between(key, start, batch.next_key)
          and @change_of(owner, key, section.scope()) is not none {
        any entry in batch.entries { entry.key == key }
      }
    }
}

// All the entries of a section. `entries_are_complete` proves that they list it.
pub spec fn State.entries_between(self, owner: Str, scope: Scope) -> List<Entry> {
  opaque
  @entries_of_rows(owner, scope, @histories.entries())
}

spec fn State.entries_of_rows(
  self,
  owner: Str,
  scope: Scope,
  rows: [((Text, RecordKey), History)],
) -> List<Entry> {
  ((row_owner, key), _) = rows.last() else return []
  earlier = @entries_of_rows(owner, scope, rows[..rows.size - 1])
  if row_owner == owner and @change_of(owner, key, scope) is some(change) {
    earlier + [Entry { key, change }]
  } else {
    earlier
  }
}

// ## Valid records

spec fn State.has_valid_history(self, owner: Str, key: RecordKey) -> Bool {
  past = @histories.row((owner, key)) else return true
  past.is_valid(@account(owner).revision)
}

pub spec fn State.has_valid_histories(self, owner: Str) -> Bool {
  @account(owner).revision >= 0 and every key: RecordKey { @has_valid_history(owner, key) }
}

// Every version has its body, and no two records share one.
pub spec fn State.has_valid_bodies(self, owner: Str) -> Bool {
  opaque
  (every key: RecordKey, version: Version {
    if @holds(owner, key, version) { @has_body(owner, version) }
  })
    and every key: RecordKey, version: Version, other_key: RecordKey, other: Version {
      if @holds(owner, key, version) and @holds(owner, other_key, other) and key != other_key {
        version.written != other.written
      }
    }
}

pub spec fn State.has_valid_records(self, owner: Str) -> Bool {
  @has_valid_histories(owner) and @has_valid_bodies(owner)
}
