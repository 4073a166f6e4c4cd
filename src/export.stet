// What's saved about an export. It holds no records, only the revisions that they're read at.
import ./history { Revision }
import ./planner { PartLimit, Planner }
import ./records { RecordKey }

pub type ExportId = Int    // Each account's exports count from 1.
pub type PartNumber = Int  // So do each export's parts.

// A section has an entry for each record that differs between two revisions. The snapshot runs from
// the empty account to the chosen moment.
pub data Section {
  from: Revision,
  to: Revision,
  fixed_at: Moment,
  records: Int,    // How many the account had at `to`.
  parts: Int = 0,  // How many have been planned.
}

// How far the planning of a section has got.
pub data Planning {
  planner: Planner,
  next_key: RecordKey = records.lowest_key,
  record_count: Int,  // How many the customer would have, from the parts that are planned so far.
}

pub data Export { part_limit: PartLimit, snapshot: Section, planning: Planning? }

pub fn Export.pins(self) -> List<Revision> { [@snapshot.to] }

pub fn Export.part_count(self) -> Int { @snapshot.parts }
