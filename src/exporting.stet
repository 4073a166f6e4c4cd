// The changes that take an export through its life.
import ./export { Export, ExportId, Section }
import ./planner { PartLimit }
import ./rejection { Rejection }
import ./state { State }

const max_exports = 8  // For each account.

// Fixes the moment. This copies nothing, so it's as quick for a large account as for a small one.
pub fn begin(edit state: State, owner: Str, part_limit: PartLimit, now: Moment) -> ExportId {
  if state.exports.count_under(owner) >= max_exports { fail Rejection.quota }

  account = state.account(owner)
  snapshot = Section { from: 0, to: account.revision, fixed_at: now, records: account.records }
  id = state.new_export_id(owner)
  state.exports.insert((owner, id), Export { part_limit, snapshot })
  id
}

pub fn list(state: State, owner: Str) -> List<Text> {
  state.exports.all().under(owner).to_list().map((((_, id), export)) => {
    "{id} open time={export.snapshot.fixed_at} limit={export.part_limit}"
  })
}
