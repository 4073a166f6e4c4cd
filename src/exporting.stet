// The changes that take an export through its life.
import ./export { Export, ExportId, PartNumber, Planning, Section }
import ./history { Revision }
import ./planner { Part, PartLimit, Planner }
import ./rejection { Rejection }
import ./state { change_of_export_follows, Account, State }

const max_exports = 8  // For each account. A dropped one still counts while it holds old versions.

// Fixes the moment. This copies nothing, so it's as quick for a large account as for a small one.
pub fn begin(edit state: State, owner: Str, part_limit: PartLimit, now: Moment) -> ExportId {
  claim state.follows(old state, owner) by {
    change_of_export_follows(state, old state, owner, state.account(owner).last_export)
  }

  held = state.exports.count_under(owner)
  if held >= max_exports { fail Rejection.quota }
  if held + state.sweeps.count_under(owner) >= max_exports { fail Rejection.busy }

  snapshot = section_since(0, state.account(owner), now)
  id = state.new_export_id(owner)
  planning = Planning { planner: Planner(part_limit), record_count: 0 }
  state.exports.insert((owner, id), Export { part_limit, snapshot, planning })
  id
}

// Fixes the closing time. Only the first call does anything, so a client can safely ask again.
pub fn close(edit state: State, owner: Str, id: ExportId, now: Moment) {
  claim state.follows(old state, owner) by { change_of_export_follows(state, old state, owner, id) }

  var export = state.export(owner, id)
  if export.supplement is not none { return }
  if export.planning is not none { panic("the snapshot is planned before it's closed") }

  export.supplement = section_since(export.snapshot.to, state.account(owner), now)
  export.planning = Planning {
    planner: Planner(export.part_limit),
    record_count: export.snapshot.records,
  }

  state.exports.put((owner, id), export)
}

fn section_since(from: Revision, account: Account, now: Moment) -> Section {
  Section { from, to: account.revision, fixed_at: now, records: account.records }
}

// Plans one more batch, if any is left. Its place is saved with its parts, so any client can carry
// on from there, even after a crash.
pub fn plan_batch(edit state: State, owner: Str, id: ExportId, batch_size: Int) {
  claim state.follows(old state, owner) by { change_of_export_follows(state, old state, owner, id) }

  var export = state.export(owner, id)
  var planning = export.planning.take() else return
  section = export.latest_section()
  spec all = state.entries_between(owner, section.from, section.to)

  batch = state.scan(owner, section, planning.next_key, batch_size)
  var parts = planning.planner.add_all(batch.entries, proof_only(all))
  if batch.next_key is none and planning.planner.finish(proof_only(all)) is some(last) {
    parts.push(last)
  }

  save_parts(edit state, owner, id, export.part_count(), parts)
  export.latest_section().parts += parts.size
  planning.record_count += parts.sum(part => part.contents.added - part.contents.deleted)

  if batch.next_key is some(next_key) {
    export.planning = Planning { ..planning, next_key }
  } else if planning.record_count != section.records {
    panic("the parts don't add up to the account's count of records")
  }

  state.exports.put((owner, id), export)
}

// They're numbered on from `last`.
fn save_parts(edit state: State, owner: Str, id: ExportId, last: PartNumber, parts: [Part]) {
  claim every i, part in parts {
    identical(state.part_at(owner, id, last + i + 1), some(part))
  }

  claim state.keeps_parts(old state, owner, id)
  claim every other_owner: Text, other: ExportId {
    (other_owner == owner and other == id) or state.has_same_parts(old state, other_owner, other)
  }

  for at, part in parts {
    invariant every i in 0..at {
      identical(state.part_at(owner, id, last + i + 1), some(parts[i]))
    }

    state.parts.insert((owner, id, last + at + 1), part)
  }
}

pub fn list(state: State, owner: Str) -> List<Text> {
  state.exports.all().under(owner).to_list().map((((_, id), export)) => {
    status = if export.supplement is none { "open" } else { "closed" }
    "{id} {status} time={export.snapshot.fixed_at} limit={export.part_limit}"
  })
}
