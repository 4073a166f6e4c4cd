// The versions of one record, which let it be read as it stood at an earlier moment.
//
// A *revision* counts the writes to an account, so it names a moment exactly, whatever the clock
// does. An export *pins* the revisions that it reads, for the records under its prefix. A version
// that has been replaced is kept only for as long as a pinned revision sees it.
import server/store
import ./records { BodySize, Checksum }

pub type Revision = Int

// What one PUT wrote, apart from the body itself. No two PUTs have the same revision.
pub data Version { written: Revision, size: BodySize, checksum: Checksum }

// A version, and the revision that replaced or deleted it.
data Span { version: Version, ended: Revision? }

fn Span.covers(self, revision: Revision) -> Bool {
  @version.written <= revision and not (@ended is some(ended) and ended <= revision)
}

fn Span.is_needed(self, pins: [Revision]) -> Bool {
  @ended is none or pins.any(pin => @covers(pin))
}

fn Span.can_go(self, pins: [Revision], end: Revision) -> Bool {
  not @is_needed(pins) and @version.written < end
}

pub type History { spans: List<Span> = [] }

pub History is store.Row, Equal

pub fn History.new() -> History { History {} }

// Returns none if the record didn't exist at that revision.
pub fn History.at(self, revision: Revision) -> Version? {
  claim if result is some(version) { @holds(version) and version.written <= revision }

  @spans.first_where(span => span.covers(revision))?.version
}

pub fn History.versions(self) -> List<Version> { @spans.map(span => span.version) }

// Whether nothing in the history happened after this revision.
pub spec fn History.ends_by(self, revision: Revision) -> Bool {
  every span in @spans {
    span.version.written <= revision and (span.ended else revision) <= revision
  }
}

pub spec fn History.holds(self, version: Version) -> Bool {
  opaque
  any span in @spans { span.version == version }
}

// Whether writes up to this revision could have left such a history.
pub spec fn History.is_valid(self, now: Revision) -> Bool {
  opaque
  @ends_by(now) and every i in 0..@spans.size {
    @spans[i].version.written >= 1
      and every j in 0..i { @spans[j].version.written < @spans[i].version.written }
  }
}

pub fn History.put(edit self, version: Version) {
  // **The past is fixed.** A write changes nothing at an earlier revision.
  claim every earlier: Revision {
    if earlier < version.written { @at(earlier) == (old self).at(earlier) }
  }

  claim if (old self).ends_by(version.written) { @at(version.written) == version }
  claim every now: Revision {
    if (old self).is_valid(now) and 0 <= now < version.written { @is_valid(version.written) }
  }

  claim every other: Version {
    @holds(other) == (other == version or (old self).holds(other))
  }

  @delete(version.written)
  @spans.push(Span { version, ended: none })
}

pub fn History.delete(edit self, now: Revision) {
  claim every earlier: Revision {
    if earlier < now { @at(earlier) == (old self).at(earlier) }
  }

  claim if (old self).ends_by(now) { @at(now) is none }
  claim if (old self).is_valid(now) { @is_valid(now) }
  claim every version: Version { @holds(version) == (old self).holds(version) }
  claim @spans.size == old @spans.size
  claim every i in 0..@spans.size { @spans[i].version == (old @spans)[i].version }

  for edit span in @spans {
    if span.ended is none { span.ended = now }
  }
}

// The old versions that no pin sees, oldest first.
fn History.unneeded(self, pins: [Revision]) -> List<Version> {
  @spans.filter(span => not span.is_needed(pins)).map(span => span.version)
}

// `has_more` is true if some unneeded versions didn't fit, and so are still in the history.
pub data Pruned { forgotten: List<Version>, has_more: Bool }

// Forgets the unneeded versions, up to the first that doesn't fit in `max_bytes`.
pub fn History.prune(edit self, pins: [Revision], max_bytes: Int) -> Pruned {
  // **Pinned versions stay.** So does the current one.
  claim every pin in pins { @at(pin) == (old self).at(pin) }
  claim every now: Revision {
    if (old self).ends_by(now) { @at(now) == (old self).at(now) }
  }

  claim every now: Revision {
    if (old self).is_valid(now) { @is_valid(now) }
  }

  claim every version: Version {
    if @holds(version) { (old self).holds(version) }
  }

  claim every version in result.forgotten { (old self).holds(version) }

  // Bodies are filed by revision, so removing the forgotten ones spares those that are kept.
  claim every now: Revision, kept: Version {
    if (old self).is_valid(now) and @holds(kept) {
      every version in result.forgotten { version.written != kept.written }
    }
  }

  unneeded = @unneeded(pins)
  if unneeded.is_empty() { return Pruned { forgotten: [], has_more: false } }  // The usual case.

  first_left = first_not_fitting(unneeded, max_bytes)
  end = first_left?.written else Int.max_value()
  forgotten = @spans.filter(span => span.can_go(pins, end)).map(span => span.version)
  @spans.retain(span => not span.can_go(pins, end))
  Pruned { forgotten, has_more: first_left is not none }
}

fn first_not_fitting(versions: [Version], max_bytes: Int) -> Version? {
  var room = max_bytes
  for version in versions {
    if version.size > room { return version }
    room -= version.size
  }

  none
}
