// Reading a section's entries from the histories, a batch at a time.
part of state

// `next_key` is where the next batch starts, or none if this one reached the section's last record.
pub data Batch { entries: List<Entry>, next_key: RecordKey? }

// Returns a section's entries for up to `batch_size` records, in the order of their keys. It stops
// sooner once they take `enough_bytes`. Planning and building both read the section this way.
pub fn State.scan(
  self,
  owner: Str,
  section: Section,
  start: RecordKey,
  batch_size: Int,
  enough_bytes: Int = Int.max_value(),
) -> Batch {
  // **No record is skipped or repeated.** A batch is the section's entries from `start` to where
  // the next batch starts.
  spec all = @entries_between(owner, section.scope())
  claim index_of(all, start) <= count_done(all, result.next_key)
      and identical(
        result.entries,
        all[index_of(all, start)..count_done(all, result.next_key)],
      ) by {
    batch_is_a_slice(self, owner, section, start, result)
  }

  claim if result.entries.size > 0 {
    total_size(result.entries[..result.entries.size - 1]) < enough_bytes
  }

  claim if batch_size > 0 and enough_bytes > 0 and result.next_key is some(next) { next > start }

  first = first_key_to_visit(start, section.prefix)
  spec lowest = first
  proof {
    if section.prefix is some(prefix) { records.keys_under_are_adjacent(prefix) }
  }

  var found = List<Entry>(), visited = 0, bytes = 0
  for row in @histories.all().under(owner).from((owner, first)) {
    invariant is_in_key_order(found)
    invariant every entry in found {
      entry.key >= start and @change_of(owner, entry.key, section.scope()) == entry.change
    }

    invariant every later: RecordKey {
      if _rest.rows_left().has((owner, later)) {
        every entry in found { entry.key < later }
      }
    }

    invariant every later: RecordKey {
      if _rest.rows_left().has((owner, later)) { visited == 0 or later > start }
    }

    invariant every other: RecordKey {
      if other >= start and @change_of(owner, other, section.scope()) is not none {
        _rest.rows_left().has((owner, other)) or any entry in found { entry.key == other }
      }
    }

    invariant bytes == total_size(found) and 0 <= found.size <= visited

    (_, key) = row.key()
    prove key >= lowest
    if not has_prefix(key, section.prefix) { break }
    if visited == batch_size or bytes >= enough_bytes {
      return Batch { entries: found, next_key: key }
    }

    visited += 1

    past = row.value()
    if entries.change_between(past.at(section.from), past.at(section.to)) is some(change) {
      entry = Entry { key, change }
      bytes += entry.size()
      found.push(entry)
    }
  }

  Batch { entries: found, next_key: none }
}
