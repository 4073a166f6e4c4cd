// Cuts a run of entries into parts, without reading any record's body. The entries may come in
// batches, and a Planner can be saved between them.
//
// In claims, `all` is the whole section's entries. The code never holds that list.
import sha256 { Sha256 }
import server/store
import ./entries { Entry, header_lines, index_of, is_in_key_order, records_gained, total_size }
import ./records { Checksum, RecordKey }

pub type PartLimit = Int where it >= 1  // In bytes.

// Describes a part, which is a run of consecutive entries that begins at `first_key`.
pub data Contents {
  first_key: RecordKey,
  size: Int = 0,
  added: Int = 0,
  edited: Int = 0,
  deleted: Int = 0,
}

spec fn Contents.total(self) -> Int { @added + @edited + @deleted }

// A part is never empty, and only an entry on its own can be over the limit.
spec fn Contents.fits(self, limit: PartLimit) -> Bool {
  @total() == 1 or (@total() > 1 and @size <= limit)
}

// Whether this describes the earlier part with one more entry.
spec fn Contents.extends(self, earlier: Contents, entry: Entry) -> Bool {
  @first_key == earlier.first_key
    and @size == earlier.size + entry.size()
    and @added == earlier.added + (if entry.change is :added(_) { 1 } else { 0 })
    and @edited == earlier.edited + (if entry.change is :edited(_) { 1 } else { 0 })
    and @deleted == earlier.deleted + (if entry.change is :deleted { 1 } else { 0 })
}

// The part's entries are `all[start..end]`.
pub spec fn Contents.start(self, all: [Entry]) -> Int { index_of(all, @first_key) }
pub spec fn Contents.end(self, all: [Entry]) -> Int { @start(all) + @total() }

pub spec fn Contents.run(self, all: [Entry]) -> [Entry] {
  if @start(all) <= @end(all) <= all.size { all[@start(all)..@end(all)] } else { [] }
}

// Whether these are the size and the counts of that run.
pub spec fn Contents.counts(self, run: [Entry]) -> Bool {
  @total() == run.size
    and @size == total_size(run)
    and @added == run.count(entry => entry.change is :added(_))
    and @edited == run.count(entry => entry.change is :edited(_))
    and @deleted == run.count(entry => entry.change is :deleted)
}

fn Contents.add(edit self, entry: Entry) {
  @size += entry.size()
  match entry.change {
    :added(_) => @added += 1
    :edited(_) => @edited += 1
    :deleted => @deleted += 1
  }
}

// The checksum is of the header lines, which hold the checksums of the bodies.
pub data Part { contents: Contents, checksum: Checksum }

// The library only says what SHA-256 gives for less than an exabyte.
spec fn is_hashable(run: [Entry]) -> Bool { header_lines(run).size < 1 << 60 }

// Whether all that the manifest says of this part is true of that run.
pub spec fn Part.describes(self, run: [Entry]) -> Bool {
  opaque

  claim if result { @contents.total() == run.size }

  @contents.counts(run)
    and (not is_hashable(run) or @checksum == sha256.sha256_of(header_lines(run)))
}

// Whether this is a right plan for the entries that begin at index `start`.
pub spec fn Part.is_cut_from(self, all: [Entry], start: Int, limit: PartLimit) -> Bool {
  opaque

  claim if result {
    @contents.start(all) == start and start < @contents.end(all) <= all.size
  }

  @contents.start(all) == start and @contents.fits(limit) and @describes(@contents.run(all))
}

// Where the first `count` of these parts end, if they begin at index `start`.
pub spec fn end_of_first(parts: [Part], count: Int, all: [Entry], start: Int) -> Int {
  if 0 < count <= parts.size { parts[count - 1].contents.end(all) } else { start }
}

// Whether each part begins where the one before it ends.
pub spec fn are_cut_from(parts: [Part], all: [Entry], start: Int, limit: PartLimit) -> Bool {
  every i, part in parts {
    part.is_cut_from(all, end_of_first(parts, i, all, start), limit)
  }
}

pub proof fn parts_add_up(parts: [Part], all: [Entry], start: Int, limit: PartLimit) {
  require are_cut_from(parts, all, start, limit), 0 <= start <= all.size

  spec end = end_of_first(parts, parts.size, all, start)
  claim start <= end <= all.size
    and records_gained(all[..end])
      == records_gained(all[..start])
        + parts.sum(part => part.contents.added - part.contents.deleted)

  last = parts.last() else return
  parts_add_up(parts[..parts.size - 1], all, start, limit)
  prove last.is_cut_from(all, end_of_first(parts, parts.size - 1, all, start), limit)
}

// The part that's being filled.
data Draft { contents: Contents, saved_hash: [u8; 106] }

spec fn Draft.describes(self, run: [Entry]) -> Bool {
  opaque

  claim if result { @contents.total() == run.size }

  @contents.counts(run)
    and (not is_hashable(run) or any hash: Sha256 {
      hash.is_saved_in(@saved_hash) and hash.has_input(header_lines(run))
    })
}

fn Draft.new(first_key: RecordKey) -> Draft {
  claim result.describes([])

  Draft { contents: Contents { first_key }, saved_hash: Sha256.new().save_state() }
}

fn Draft.hash(self) -> Sha256 {
  Sha256.restore_state(@saved_hash) else panic("the hash was written by save_state")
}

proof fn Draft.hash_is_restored(self, restored: Sha256, run: [Entry]) {
  require @describes(run), is_hashable(run), restored.is_saved_in(@saved_hash)
  claim restored.has_input(header_lines(run))
}

fn Draft.add(edit self, entry: Entry, run: ProofOnly<List<Entry>>) {
  claim @contents.extends(old @contents, entry)
  claim if (old self).describes(run) { @describes(run + [entry]) }

  var hash = @hash()
  spec restored = hash
  hash.add(entry.header())
  prove if @describes(run) and is_hashable(run + [entry]) {
    hash.has_input(header_lines(run + [entry]))
  } by {
    @hash_is_restored(restored, run)
  }

  @saved_hash = hash.save_state()
  @contents.add(entry)
}

pub type Planner { pub readonly limit: PartLimit, draft: Draft? = none }
  claim if @draft is some(open) { open.contents.fits(@limit) }

pub Planner is store.Row, Equal

pub fn Planner.new(limit: PartLimit) -> Planner { Planner { limit } }

spec fn Planner.open_count(self) -> Int {
  if @draft is some(open) { open.contents.total() } else { 0 }
}

// The open part's entries are `all[start..end]`. There's none until the first entry comes.
pub spec fn Planner.start(self, all: [Entry]) -> Int {
  if @draft is some(open) { open.contents.start(all) } else { 0 }
}

pub spec fn Planner.end(self, all: [Entry]) -> Int { @start(all) + @open_count() }

pub spec fn Planner.is_cutting(self, all: [Entry]) -> Bool {
  is_in_key_order(all)
    and if @draft is some(open) { open.describes(open.contents.run(all)) } else { true }
}

// Returns the parts that these entries have filled. The last part stays open for the next batch.
pub fn Planner.add_all(edit self, batch: [Entry], all: ProofOnly<List<Entry>>) -> List<Part> {
  claim @limit == old @limit
  claim every part in result { part.contents.fits(@limit) }
  claim result.sum(part => part.contents.total()) + @open_count() == old @open_count() + batch.size

  // **Parts follow on from each other,** wherever one batch ends and the next begins.
  spec first = (old self).start(all)
  spec done = (old self).end(all)
  spec is_next = (old self).is_cutting(all)
    and 0 <= done
    and done + batch.size <= all.size
    and identical(batch, all[done..done + batch.size])
  claim if is_next {
    @is_cutting(all)
      and @end(all) == done + batch.size
      and are_cut_from(result, all, first, @limit)
      and @start(all) == end_of_first(result, result.size, all, first)
  }

  var parts = List<Part>()
  for at, entry in batch {
    invariant if is_next {
      @is_cutting(all)
        and @end(all) == done + at
        and are_cut_from(parts, all, first, @limit)
        and @start(all) == end_of_first(parts, parts.size, all, first)
    }

    if @add(entry, all) is some(part) { parts.push(part) }
  }

  parts
}

// Returns the open part if the entry doesn't fit in it, and begins another with that entry.
fn Planner.add(edit self, entry: Entry, all: ProofOnly<List<Entry>>) -> Part? {
  // **One part for each entry.** It joins the open part, or it ends that part and begins the next.
  claim @draft is some(now) and match (old @draft, result) {
    (some(was), none) => now.contents.extends(was.contents, entry)
    (some(was), some(filled)) => filled.contents == was.contents
      and now.contents.extends(Contents { first_key: entry.key }, entry)
    (none, none) => now.contents.extends(Contents { first_key: entry.key }, entry)
    (none, some(_)) => false
  }

  // A part is only ended when the entry doesn't fit.
  claim if result is some(filled) { filled.contents.size + entry.size() > @limit }

  spec first = (old self).start(all)
  spec done = (old self).end(all)
  spec is_next = (old self).is_cutting(all) and 0 <= done < all.size and identical(entry, all[done])
  claim @limit == old @limit
  claim if is_next {
    @is_cutting(all) and @end(all) == done + 1 and match result {
      some(filled) =>
        filled.is_cut_from(all, first, @limit) and @start(all) == filled.contents.end(all)
      none => @start(all) == first
    }
  }

  is_full = @draft is some(open) and entry.size() > @limit - open.contents.size
  filled = if is_full { @finish(all) } else { none }

  var draft = @draft else Draft.new(entry.key)
  spec run = draft.contents.run(all)
  prove if is_next { index_of(all, entry.key) == done } by { entries.key_gives_index(all, done) }
  draft.add(entry, proof_only(run))
  @draft = draft
  filled
}

// Returns the open part, which is never empty.
pub fn Planner.finish(edit self, all: ProofOnly<List<Entry>>) -> Part? {
  claim result?.contents == (old @draft)?.contents and @draft is none
  claim if result is some(part) { part.contents.fits(@limit) }
  claim @limit == old @limit
  claim if (old self).is_cutting(all) and result is some(part) {
    part.is_cut_from(all, (old self).start(all), @limit)
  }

  draft = try @draft.take()
  hash = draft.hash()
  spec run = draft.contents.run(all)
  prove if draft.describes(run) and is_hashable(run) {
    hash.digest_spec() == sha256.sha256_of(header_lines(run))
  } by {
    draft.hash_is_restored(hash, run)
  }

  Part { contents: draft.contents, checksum: hash.digest() }
}
