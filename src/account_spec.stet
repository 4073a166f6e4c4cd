// The two terms that all the proofs lead up to: an account `is_valid`, and each change `follows`
// from the state before it. None of this runs. Their parts are defined in these files:
// - state_spec.stet, for one state's records, bodies and sections
// - export_spec.stet, for its exports, plans and parts
// - leaving_spec.stet, for its standing and receipts
// - change_spec.stet, for what's the same in two states
part of state

// What's true of an account in every state that the server can reach.
pub spec fn State.is_valid(self, owner: Str) -> Bool {
  @has_valid_records(owner)
    and @has_valid_standing(owner)
    and every id: ExportId { @has_valid_export(owner, id) }
}

pub proof fn new_state_is_valid(owner: Str) { claim State {}.is_valid(owner) }

// What every change has to prove, for the account that it's made for.
pub spec fn State.follows(self, earlier: State, owner: Str) -> Bool {
  opaque
  @changes_only(earlier, owner)
    and if earlier.is_valid(owner) {
      @is_valid(owner)
        and (earlier.is_erased(owner) or @counts_its_writes(earlier, owner))
        and @respects_standing(earlier, owner)
        and every id: ExportId { @keeps_whole_export(earlier, owner, id) }
    } else {
      true
    }
}

// The current records and their bodies only change along with the count of writes.
spec fn State.counts_its_writes(self, earlier: State, owner: Str) -> Bool {
  revision = earlier.account(owner).revision
  @account(owner).revision > revision or @keeps_records_at_revision(earlier, owner, none, revision)
}
