// The changes that take an export through its life.
import ./entries { count_done, Entry }
import ./export { Export, ExportId, PartNumber, Planning, Section }
import ./history { Revision }
import ./planner { are_cut_from, end_of_first, Part, PartLimit, Planner }
import ./records { KeyPrefix }
import ./rejection { Rejection }
import ./state {
  Account, Batch, batch_extends_counts, batch_extends_plan, change_of_export_follows, counts_stay,
  section_plan_begins, State,
}

const max_exports = 8  // For each account. A dropped one still counts while it holds old versions.

// Fixes the moment. This copies nothing, so it's as quick for a large account as for a small one.
pub fn begin(
  edit state: State,
  owner: Str,
  part_limit: PartLimit,
  now: Moment,
  prefix: KeyPrefix? = none,
) -> ExportId {
  spec in_use =
    (old state).exports.count_in(:under(owner)) + (old state).sweeps.count_in(:under(owner))
  claim fails == (in_use >= 8 or (old state).is_erased(owner))

  // **The chosen moment is now.**
  spec account = (old state).account(owner)
  claim if succeeds {
    (old state).exports.row((owner, result)) is none
      and state.exports.row((owner, result)) is some(export)
      and export.part_limit == part_limit
      and is_fixed_at(export.snapshot, prefix, account, now)
      and export.supplement is none
  }

  claim state.account(owner) == Account { ..account, last_export: state.account(owner).last_export }
  claim state.drops_nothing(old state, owner)
  claim identical(state.receipts, old state.receipts)
  claim state.follows(old state, owner) by {
    change_of_export_follows(state, old state, owner, state.account(owner).last_export)
  }

  state.account(owner).check_present()
  held = state.exports.count_under(owner)
  if held >= max_exports { fail Rejection.quota }
  if held + state.sweeps.count_under(owner) >= max_exports { fail Rejection.busy }

  snapshot = section_since(0, prefix, state.account(owner), now)
  id = state.new_export_id(owner)
  planning = Planning { planner: Planner(part_limit), record_count: 0 }
  spec fresh = planning
  spec section = snapshot
  state.exports.insert((owner, id), Export {
    part_limit,
    snapshot,
    planning,
    has_pinned_all: false,
  })

  proof section_plan_begins(state, owner, id, 0, section, fresh, part_limit)
  id
}

// Fixes the closing time. Only the first call does anything, so a client can safely ask again.
pub fn close(edit state: State, owner: Str, id: ExportId, now: Moment) {
  // **The closing time is now,** unless there already is one.
  spec account = (old state).account(owner)
  claim match (old state).exports.row((owner, id)) {
    none => fails
    some(was) if was.supplement is not none => succeeds and identical(state, old state)
    some(was) => succeeds
      and state.exports.row((owner, id))?.supplement is some(closed)
      and is_fixed_at(closed, was.snapshot.prefix, account, now)
  }

  claim state.account(owner) == account
  claim state.drops_nothing(old state, owner)
  claim identical(state.receipts, old state.receipts)
  claim state.follows(old state, owner) by { change_of_export_follows(state, old state, owner, id) }

  export = state.export(owner, id)
  if export.supplement is not none { return }
  if export.planning is not none { panic("the snapshot is planned before it's closed") }

  Export { part_limit, snapshot, .. } = export
  supplement = section_since(snapshot.to, snapshot.prefix, state.account(owner), now)
  planning = Planning { planner: Planner(part_limit), record_count: snapshot.record_count() }
  spec fresh = planning
  spec section = supplement
  state.exports.put((owner, id), Export { ..copy export, supplement, planning })

  proof section_plan_begins(state, owner, id, export.snapshot.parts, section, fresh, part_limit)
  proof counts_stay(state, old state, owner, export)
}

spec fn is_fixed_at(section: Section, prefix: KeyPrefix?, account: Account, now: Moment) -> Bool {
  section.to == account.revision
    and section.fixed_at == now
    and section.prefix == prefix
    and (prefix is not none or section.records == account.records)
}

// An account only has a total of all its records, so those under a prefix are counted by planning.
fn section_since(from: Revision, prefix: KeyPrefix?, account: Account, now: Moment) -> Section {
  total = if prefix is none { account.records } else { none }
  Section { from, to: account.revision, fixed_at: now, prefix, records: total }
}

// Plans one more batch, if any is left. Its place is saved with its parts, so any client can carry
// on from there, even after a crash.
pub fn plan_batch(edit state: State, owner: Str, id: ExportId, batch_size: Int) {
  claim fails == ((old state).exports.row((owner, id)) is none)
  claim state.account(owner) == (old state).account(owner)
  claim state.drops_nothing(old state, owner)
  claim identical(state.receipts, old state.receipts)
  claim state.follows(old state, owner) by { change_of_export_follows(state, old state, owner, id) }

  var export = state.export(owner, id)
  spec was = export
  var planning = export.planning.take() else return
  spec resumed = planning
  section = export.latest_section()
  spec all = state.entries_between(owner, section.scope())

  batch = state.scan(owner, section, planning.next_key, batch_size)
  parts = cut_batch(edit planning.planner, batch, proof_only(all))
  save_parts(edit state, owner, id, export.part_count(), parts)
  export.latest_section().parts += parts.size
  planning.record_count += parts.sum(part => part.contents.added - part.contents.deleted)

  if batch.next_key is some(next_key) {
    export.planning = Planning { ..planning, next_key }
  } else if section.records is none {
    export.latest_section().records = planning.record_count
  } else if planning.record_count != section.records {
    panic("the parts don't add up to the account's count of records")
  }

  spec now = export
  state.exports.put((owner, id), export)
  prove now.continues(was)
  prove if (old state).has_plan(owner, id, was) { state.has_plan(owner, id, now) } by {
    batch_extends_plan(state, old state, owner, id, was, now, parts)
  }

  prove if (old state).has_valid_export(owner, id) { state.has_true_counts(owner, now) } by {
    batch_extends_counts(old state, owner, was, now, resumed, parts)
    counts_stay(state, old state, owner, now)
  }
}

// Returns the parts that the batch has filled, and after the section's last batch the open one too.
fn cut_batch(edit planner: Planner, batch: Batch, all: ProofOnly<List<Entry>>) -> List<Part> {
  spec start = (old planner).start(all)
  spec done = (old planner).end(all)
  spec next = count_done(all, batch.next_key)
  claim planner.limit == old planner.limit
  claim if (old planner).is_cutting(all)
      and 0 <= done <= next
      and identical(batch.entries, all[done..next]) {
    end = end_of_first(result, result.size, all, start)
    are_cut_from(result, all, start, planner.limit)
      and if batch.next_key is none {
        end == all.size
      } else {
        planner.is_cutting(all) and planner.start(all) == end and planner.end(all) == next
      }
  }

  var parts = planner.add_all(batch.entries, all)
  if batch.next_key is none and planner.finish(all) is some(last) { parts.push(last) }
  parts
}

// They're numbered on from `last`.
fn save_parts(edit state: State, owner: Str, id: ExportId, last: PartNumber, parts: [Part]) {
  claim every i, part in parts {
    identical(state.part_at(owner, id, last + i + 1), some(part))
  }

  claim state.keeps_parts(old state, owner, id)
  claim every number: PartNumber {
    if state.parts.row((owner, id, number)) is not none {
      (old state).parts.row((owner, id, number)) is not none or last < number <= last + parts.size
    }
  }

  claim every other_owner: Text, other: ExportId {
    (other_owner == owner and other == id) or state.has_same_parts(old state, other_owner, other)
  }

  for at, part in parts { state.parts.insert((owner, id, last + at + 1), part) }
}

pub fn list(state: State, owner: Str) -> List<Text> {
  claim fails == state.is_erased(owner)

  account = state.account(owner)
  account.check_present()
  state.exports.all().under(owner).to_list().map((((_, id), export)) => {
    status = if account.standing == :leaving(id) {
      "leaving"
    } else if export.supplement is none {
      "open"
    } else {
      "closed"
    }

    snapshot = export.snapshot
    "{id} {status} time={snapshot.fixed_at} limit={export.part_limit}{snapshot.line_suffix()}"
  })
}
