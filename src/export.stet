// What's saved about an export. It holds no records, only the revisions that they're read at.
import ./history { Revision }
import ./planner { PartLimit }

pub type ExportId = Int  // Each account's exports count from 1.

// A section has an entry for each record that differs between two revisions. The snapshot runs from
// the empty account to the chosen moment.
pub data Section {
  from: Revision,
  to: Revision,
  fixed_at: Moment,
  records: Int,  // How many the account had at `to`.
}

pub data Export { part_limit: PartLimit, snapshot: Section }

pub fn Export.pins(self) -> List<Revision> { [@snapshot.to] }
