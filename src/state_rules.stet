// The rules that every change has to follow, whichever request or job makes it.
part of state

pub State is saved_state.Stored {
  // This runs after every change, and nothing is saved if a rule is broken.
  fn rules(before: State, after: State, edit tx: saved_state.Tx) {
    counts_go_on = after.accounts.all_changes(before.accounts, (_, was, now) => {
      (now else Account {}).continues(was else Account {})
    })

    kept_counts = tx.keeps_rule("the counts of writes and exports never go back", counts_go_on)
    proved require kept_counts

    exports_are_fixed = after.exports.all_changes(before.exports, (_, was, now) => {
      if was is some(earlier) and now is some(export) { export.continues(earlier) } else { true }
    })

    kept_exports = tx.keeps_rule("an export keeps its moments and its counts", exports_are_fixed)
    proved require kept_exports

    moments_are_current = after.exports.all_changes(before.exports, ((owner, _), was, now) => {
      export = now else return true
      revision = after.account(owner).revision
      (was is not none or export.snapshot.to == revision)
        and (was?.supplement is not none or (export.supplement?.to else revision) == revision)
    })

    kept_moments = tx.keeps_rule("an export begins and closes in the present", moments_are_current)
    proved require kept_moments

    ids_are_new = after.exports.all_changes(before.exports, ((owner, id), was, _) => {
      was is not none or before.account(owner).last_export < id <= after.account(owner).last_export
    })

    kept_ids = tx.keeps_rule("an export's ID is never used again", ids_are_new)
    proved require kept_ids

    drops_are_swept = after.exports.all_changes(before.exports, (key, _, now) => {
      now is not none or after.sweeps.has(key)
    })

    kept_drops =
      tx.keeps_rule("an export only goes by being dropped, with a sweep", drops_are_swept)
    proved require kept_drops

    frozen_at_closing = after.accounts.all_changes(before.accounts, (owner, _, _) => {
      after.is_frozen_at_closing(owner)
    })

    exports_stay = after.exports.all_changes(before.exports, ((owner, id), _, now) => {
      now is not none or after.account(owner).standing != :leaving(id)
    })

    tx.guard_rule(
      "a frozen account stays at its export's closing time",
      frozen_at_closing and exports_stay,
    )

    erasures_are_due = after.accounts.all_changes(before.accounts, (owner, _, _) => {
      not after.is_erased(owner)
        or (before.may_be_erased(owner) and after.exports.count_under(owner) == 0)
    })

    tx.guard_rule(
      "erasing needs every receipt for a whole account, and leaves no export",
      erasures_are_due,
    )

    erased_stay = after.accounts.all_old_rows(before.accounts, was => was.standing is not :erased)
    tx.guard_rule("an erased account never comes back", erased_stay)

    past_is_fixed = after.histories.all_changes(before.histories, ((owner, key), was, now) => {
      after.pins(owner, key).all(pin => was?.at(pin) == now?.at(pin))
    })

    tx.guard_rule("a record doesn't change at a revision that an export reads", past_is_fixed)

    forgotten = forgotten_versions(before, after)
    bodies_are_kept = after.bodies.all_changes(before.bodies, ((owner, written, _), was, now) => {
      was is none or (now is none and forgotten.has((owner, written)))
    })

    tx.guard_rule("a body is never edited, and is only removed with its version", bodies_are_kept)

    plans_are_fixed = after.parts.all_changes(before.parts, ((owner, id, _), was, _) => {
      was is none or not after.exports.has((owner, id))
    })

    tx.guard_rule("a planned part doesn't change until its export is dropped", plans_are_fixed)

    receipts_are_true = after.receipts.all_changes(
      before.receipts,
      ((owner, id, number), _, now) => {
        if not after.exports.has((owner, id)) { return now is none }
        now is some(receipt) and after.parts.get((owner, id, number))?.checksum == receipt.checksum
      },
    )

    tx.guard_rule("a receipt matches its part, and stays as long as its export", receipts_are_true)

    // These are only proved, and cost nothing as the server runs.
    if not tx.skips_proof {
      proved require any owner: Text { after.follows(before, owner) }
    }
  }
}

fn Account.continues(self, earlier: Account) -> Bool {
  @revision >= earlier.revision and @last_export >= earlier.last_export
}

// This is also true of an account that isn't frozen.
fn State.is_frozen_at_closing(self, owner: Str) -> Bool {
  account = @account(owner)
  :leaving(id) = account.standing else return true
  @exports.get((owner, id))?.supplement?.to == account.revision
}

fn State.may_be_erased(self, owner: Str) -> Bool {
  :leaving(id) = @account(owner).standing else return false
  export = @exports.get((owner, id)) else return false
  export.snapshot.prefix is none
    and export.planning is none
    and @has_all_receipts(owner, id, export)
}

// The versions that a change took out of their histories, each as its owner and its revision.
fn forgotten_versions(before: State, after: State) -> Set<(Text, Revision)> {
  var forgotten = Set<(Text, Revision)>()
  _ = after.histories.all_changes(before.histories, ((owner, _), was, now) => {
    kept = now?.versions() else []
    for version in was?.versions() else [] {
      if not kept.has(version) { forgotten.add((owner, version.written)) }
    }

    true
  })

  forgotten
}
