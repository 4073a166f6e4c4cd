// What's saved about an export. It holds no records, only the revisions that they're read at.
import ./entries { Entry, index_of }
import ./history { Revision }
import ./planner { PartLimit, Planner }
import ./records { KeyPrefix, RecordKey }

pub type ExportId = Int    // Each account's exports count from 1.
pub type PartNumber = Int  // So do each export's parts.

// A section has an entry for each record that differs between two revisions. The snapshot runs from
// the empty account to the chosen moment, and the supplement from there to closing time.
pub data Section {
  from: Revision,
  to: Revision,
  fixed_at: Moment,
  prefix: KeyPrefix? = none,  // If there is one, records whose keys begin otherwise are left out.
  // How many there were at `to`. With a prefix, it's none until they're all planned.
  records: Int?,
  parts: Int = 0,  // How many have been planned.
}

// All that decides which entries a section has. Only claims use it.
pub data Scope { prefix: KeyPrefix?, from: Revision, to: Revision }

pub spec fn Section.scope(self) -> Scope { Scope { prefix: @prefix, from: @from, to: @to } }

pub fn Section.record_count(self) -> Int {
  @records else panic("a section that's been planned has a count of records")
}

// What ends the section's line in MANIFEST, and its export's in EXPORTS.
pub fn Section.line_suffix(self) -> Text {
  if @prefix is some(prefix) { " prefix={prefix}" } else { "" }
}

// How far the planning of a section has got.
pub data Planning {
  planner: Planner,
  next_key: RecordKey = records.lowest_key,
  record_count: Int,  // How many the customer would have, from the parts that are planned so far.
}

// Whether it's ready to go on cutting up `all`, now that the saved parts end at index `start`.
pub spec fn Planning.goes_on_from(self, all: [Entry], start: Int, limit: PartLimit) -> Bool {
  @planner.limit == limit
    and @planner.is_cutting(all)
    and @planner.start(all) == start
    and @planner.end(all) == index_of(all, @next_key)
}

pub data Export {
  part_limit: PartLimit,
  snapshot: Section,
  supplement: Section? = none,  // None until the export is closed.
  planning: Planning?,          // Of the latest section, and none once that's planned.
  // True if it's from an earlier build, whose exports kept every record's old versions.
  has_pinned_all: Bool = true,
}

// The revisions at which it reads this record.
fn Export.pins(self, key: RecordKey) -> List<Revision> {
  if not records.has_prefix(key, @snapshot.prefix) { return [] }
  if @supplement is some(supplement) { [@snapshot.to, supplement.to] } else { [@snapshot.to] }
}

// The revisions at which any of these exports reads this record.
pub fn pins_of(exports: [Export], key: RecordKey) -> List<Revision> {
  exports.flat_map(export => export.pins(key))
}

// Any old version that's kept for its sake is under this prefix.
pub fn Export.pinned_prefix(self) -> KeyPrefix? {
  if @has_pinned_all { none } else { @snapshot.prefix }
}

pub fn Export.latest_section(self) -> edit Section {
  if edit @supplement is some(supplement) { supplement } else { @snapshot }
}

// The supplement's parts are numbered on from the snapshot's.
pub fn Export.part_count(self) -> Int { @snapshot.parts + (@supplement?.parts else 0) }

pub spec fn Export.last_part(self) -> Int { @snapshot.parts + (@supplement?.parts else 0) }

pub fn Export.section_of(self, number: PartNumber) -> Section {
  if number <= @snapshot.parts { @snapshot } else { @latest_section() }
}

// Whether this is the earlier export, with at most some more of it planned or its closing time
// fixed. Whatever a client may have been told about it is still true.
pub fn Export.continues(self, earlier: Export) -> Bool {
  if self == earlier { return true }
  is_planning = earlier.planning is not none
  @part_limit == earlier.part_limit
    and @has_pinned_all == earlier.has_pinned_all
    and match (earlier.supplement, @supplement) {
      (none, none) => is_planning and @snapshot.continues(earlier.snapshot)
      (none, some(now)) =>
        not is_planning and @snapshot == earlier.snapshot and now.comes_after(@snapshot)
      (some(was), some(now)) => is_planning and @snapshot == earlier.snapshot and now.continues(was)
      (some(_), none) => false
    }
}

fn Section.continues(self, earlier: Section) -> Bool {
  self == Section { ..earlier, records: earlier.records else @records, parts: @parts }
    and @parts >= earlier.parts
}

fn Section.comes_after(self, snapshot: Section) -> Bool {
  @from == snapshot.to and @prefix == snapshot.prefix
}

// Whether its sections run from the empty account to at most this revision, with no gap and
// with one prefix.
pub spec fn Export.ends_by(self, revision: Revision) -> Bool {
  @snapshot.from == 0 and @snapshot.to <= revision and match @supplement {
    some(supplement) => supplement.from == @snapshot.to
      and supplement.prefix == @snapshot.prefix
      and supplement.to <= revision
    none => true
  }
}
