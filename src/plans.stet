// Plans an export for whichever request needs the plan, even if another one began it.
import ./export { Export, ExportId, PartNumber }
import ./exporting
import ./state { database, State, usual_batch_size }
import ./transaction

// Each batch is a change of its own, so the account stays in use meanwhile.
pub fn finish(owner: Str, id: ExportId) -> Export {
  claim if succeeds { result.planning is none }
  claim before State.export(owner: named) { named == owner }

  loop {
    export = database.state().export(owner, id)
    if export.planning is none { return export }
    transaction.run((state, _) => exporting.plan_batch(edit state, owner, id, usual_batch_size))
  }
}

// A part that hasn't been planned yet isn't missing.
pub fn finish_through(owner: Str, id: ExportId, number: PartNumber) {
  if number > database.state().export(owner, id).part_count() { _ = finish(owner, id) }
}
