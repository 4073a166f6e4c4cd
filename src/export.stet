// What's saved about an export. It holds no records, only the revisions that they're read at.
import ./history { Revision }
import ./planner { PartLimit, Planner }
import ./records { RecordKey }

pub type ExportId = Int    // Each account's exports count from 1.
pub type PartNumber = Int  // So do each export's parts.

// A section has an entry for each record that differs between two revisions. The snapshot runs from
// the empty account to the chosen moment, and the supplement from there to closing time.
pub data Section {
  from: Revision,
  to: Revision,
  fixed_at: Moment,
  records: Int,    // How many the account had at `to`.
  parts: Int = 0,  // How many have been planned.
}

// How far the planning of a section has got.
pub data Planning {
  planner: Planner,
  next_key: RecordKey = records.lowest_key,
  record_count: Int,  // How many the customer would have, from the parts that are planned so far.
}

pub data Export {
  part_limit: PartLimit,
  snapshot: Section,
  supplement: Section? = none,  // None until the export is closed.
  planning: Planning?,          // Of the latest section, and none once that's planned.
}

pub fn Export.pins(self) -> List<Revision> {
  if @supplement is some(supplement) { [@snapshot.to, supplement.to] } else { [@snapshot.to] }
}

pub fn Export.latest_section(self) -> edit Section {
  if edit @supplement is some(supplement) { supplement } else { @snapshot }
}

// The supplement's parts are numbered on from the snapshot's.
pub fn Export.part_count(self) -> Int { @snapshot.parts + (@supplement?.parts else 0) }

pub fn Export.section_of(self, number: PartNumber) -> Section {
  if number <= @snapshot.parts { @snapshot } else { @latest_section() }
}
