// Cuts a run of entries into parts, without reading any record's body. The entries may come in
// batches, and a Planner can be saved between them.
import sha256 { Sha256 }
import server/store
import ./entries { Entry }
import ./records { Checksum, RecordKey }

pub type PartLimit = Int where it >= 1  // In bytes.

// Describes a part, which is a run of consecutive entries that begins at `first_key`.
pub data Contents {
  first_key: RecordKey,
  size: Int = 0,
  added: Int = 0,
  edited: Int = 0,
  deleted: Int = 0,
}

spec fn Contents.total(self) -> Int { @added + @edited + @deleted }

// A part is never empty, and only an entry on its own can be over the limit.
spec fn Contents.fits(self, limit: PartLimit) -> Bool {
  @total() == 1 or (@total() > 1 and @size <= limit)
}

// Whether this describes the earlier part with one more entry.
spec fn Contents.extends(self, earlier: Contents, entry: Entry) -> Bool {
  @first_key == earlier.first_key
    and @size == earlier.size + entry.size()
    and @added == earlier.added + (if entry.change is :added(_) { 1 } else { 0 })
    and @edited == earlier.edited + (if entry.change is :edited(_) { 1 } else { 0 })
    and @deleted == earlier.deleted + (if entry.change is :deleted { 1 } else { 0 })
}

fn Contents.add(edit self, entry: Entry) {
  @size += entry.size()
  match entry.change {
    :added(_) => @added += 1
    :edited(_) => @edited += 1
    :deleted => @deleted += 1
  }
}

// The checksum is of the header lines, which hold the checksums of the bodies.
pub data Part { contents: Contents, checksum: Checksum }

// The part that's being filled.
data Draft { contents: Contents, saved_hash: [u8; 106] }

fn Draft.new(first_key: RecordKey) -> Draft {
  Draft { contents: Contents { first_key }, saved_hash: Sha256.new().save_state() }
}

fn Draft.hash(self) -> Sha256 {
  Sha256.restore_state(@saved_hash) else panic("the hash was written by save_state")
}

fn Draft.add(edit self, entry: Entry) {
  var hash = @hash()
  hash.add(entry.header())
  @saved_hash = hash.save_state()
  @contents.add(entry)
}

pub type Planner { pub readonly limit: PartLimit, draft: Draft? = none }
  claim if @draft is some(open) { open.contents.fits(@limit) }

pub Planner is store.Row, Equal

pub fn Planner.new(limit: PartLimit) -> Planner { Planner { limit } }

spec fn Planner.open_count(self) -> Int {
  if @draft is some(open) { open.contents.total() } else { 0 }
}

// Returns the parts that these entries have filled. The last part stays open for the next batch.
pub fn Planner.add_all(edit self, batch: [Entry]) -> List<Part> {
  claim @limit == old @limit
  claim every part in result { part.contents.fits(@limit) }
  claim result.sum(part => part.contents.total()) + @open_count() == old @open_count() + batch.size

  var parts = List<Part>()
  for entry in batch {
    if @add(entry) is some(part) { parts.push(part) }
  }

  parts
}

// Returns the open part if the entry doesn't fit in it, and begins another with that entry.
fn Planner.add(edit self, entry: Entry) -> Part? {
  // **One part for each entry.** It joins the open part, or it ends that part and begins the next.
  claim @draft is some(now) and match (old @draft, result) {
    (some(was), none) => now.contents.extends(was.contents, entry)
    (some(was), some(filled)) => filled.contents == was.contents
      and now.contents.extends(Contents { first_key: entry.key }, entry)
    (none, none) => now.contents.extends(Contents { first_key: entry.key }, entry)
    (none, some(_)) => false
  }

  // A part is only ended when the entry doesn't fit.
  claim if result is some(filled) { filled.contents.size + entry.size() > @limit }

  is_full = @draft is some(open) and entry.size() > @limit - open.contents.size
  filled = if is_full { @finish() } else { none }

  var draft = @draft else Draft.new(entry.key)
  draft.add(entry)
  @draft = draft
  filled
}

// Returns the open part, which is never empty.
pub fn Planner.finish(edit self) -> Part? {
  claim result?.contents == (old @draft)?.contents and @draft is none
  claim if result is some(part) { part.contents.fits(@limit) }

  draft = try @draft.take()
  Part { contents: draft.contents, checksum: draft.hash().digest() }
}
