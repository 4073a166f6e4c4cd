// The changes that take an account through leaving.
import ./export { ExportId }
import ./exporting
import ./rejection { Rejection }
import ./state { Account, change_of_standing_follows, erasure_follows, State }
import ./sweeping

// Closes the export and freezes the account, in one change so that no write can come between.
pub fn leave(edit state: State, owner: Str, id: ExportId, now: Moment) {
  // **LEAVE freezes the account at the export's closing time,** which has to be the present.
  spec was = (old state).account(owner)
  claim succeeds
    == ((old state).exports.row((owner, id)) is some(saved)
      and saved.snapshot.prefix is none
      and (saved.supplement?.to else was.revision) == was.revision
      and not (was.standing is :leaving(other) and other != id))
  claim if fails { identical(state, old state) }
  claim if succeeds {
    state.account(owner) == Account { ..was, standing: :leaving(id) }
      and state.exports.row((owner, id))?.supplement?.to == was.revision
  }

  claim state.drops_nothing(old state, owner)
  claim identical(state.receipts, old state.receipts)
  claim if succeeds { state.follows(old state, owner) }

  export = state.export(owner, id)
  account = state.account(owner)
  if account.standing is :leaving(other) and other != id { fail Rejection.frozen }
  if export.supplement is some(closed) and closed.to != account.revision { fail Rejection.stale }

  // ERASE would take the records outside the prefix too, which are in none of its parts.
  if export.snapshot.prefix is not none { fail Rejection.partial }

  exporting.close(edit state, owner, id, now)
  spec ready = state
  state.set_standing(owner, :leaving(id))
  proof change_of_standing_follows(state, ready, old state, owner)
}

pub fn stay(edit state: State, owner: Str) {
  claim fails == (old state).is_erased(owner)
  claim if succeeds {
    state.account(owner) == Account { ..(old state).account(owner), standing: :active }
  }

  claim identical(state.exports, old state.exports)
    and identical(state.receipts, old state.receipts)
  claim state.follows(old state, owner) by {
    change_of_standing_follows(state, old state, old state, owner)
  }

  account = state.account(owner)
  account.check_present()
  if account.standing is :leaving(_) { state.set_standing(owner, :active) }
}

// Ends the account and drops all its exports, whose sweeps then remove its rows.
//
// If LEAVE's planning was interrupted, there may be more parts that need receipts. Then this only
// plans a batch and returns false, and has to be called again.
pub fn erase(edit state: State, owner: Str, id: ExportId, batch_size: Int) -> Bool {
  // **ERASE takes effect just when the account is leaving with an export that's been delivered.**
  spec is_due =
    (old state).account(owner).standing == :leaving(id) and (old state).is_delivered(owner, id)
  claim if (old state).is_valid(owner) and succeeds and result { is_due }
  claim if (old state).is_valid(owner)
      and is_due
      and (old state).exports.row((owner, id)) is some(saved)
      and saved.last_part() < 1 << 50 {
    succeeds and result
  }

  claim if succeeds and result {
    state.is_erased(owner)
  } else {
    state.account(owner) == (old state).account(owner) and state.drops_nothing(old state, owner)
  }

  claim if fails { identical(state, old state) }
  claim identical(state.receipts, old state.receipts)
  claim if succeeds { state.follows(old state, owner) }

  export = state.export(owner, id)
  if state.account(owner).standing != :leaving(id) { fail Rejection.order }
  if not state.has_all_receipts(owner, id, export) { fail Rejection.pending }
  if export.planning is not none {
    exporting.plan_batch(edit state, owner, id, batch_size)
    return false
  }

  state.mark_erased(owner)
  spec marked = state
  keys = state.exports.all().under(owner).keys()
  for done, (_, dropped) in keys {
    invariant state.changes_only(marked, owner)
    invariant every other: ExportId { state.at_most_drops(marked, owner, other) }
    invariant every i in 0..keys.size {
      keys[i].0 == owner and (state.exports.row((owner, keys[i].1)) is none) == (i < done)
    }

    prove state.exports.row((owner, dropped)) is not none
    sweeping.drop_export(edit state, owner, dropped)
  }

  proof erasure_follows(state, old state, owner)
  true
}
