// What stays true of an account's exports, whatever is done to the account. None of this runs.
part of state

// What every change has to prove, for the account that it's made for.
pub spec fn State.follows(self, earlier: State, owner: Str) -> Bool {
  opaque
  @changes_only(earlier, owner)
    and if earlier.is_valid(owner) {
      @is_valid(owner) and every id: ExportId { @keeps_export(earlier, owner, id) }
    } else {
      true
    }
}

// What's true of an account in every state that the server can reach.
pub spec fn State.is_valid(self, owner: Str) -> Bool {
  @has_valid_records(owner) and every id: ExportId { @has_valid_export(owner, id) }
}

pub proof fn new_state_is_valid(owner: Str) { claim State {}.is_valid(owner) }

// An ID is only in use once it's been given out, and only a dropped export is ever swept.
pub spec fn State.has_valid_export(self, owner: Str, id: ExportId) -> Bool {
  opaque
  account = @account(owner)
  match (@exports.row((owner, id)), @sweeps.row((owner, id))) {
    (some(export), none) => id <= account.last_export and export.ends_by(account.revision)
    (none, some(_)) => id <= account.last_export
    (none, none) => true
    (some(_), some(_)) => false
  }
}

// **An export stays as it was,** unless it's dropped.
pub spec fn State.keeps_export(self, earlier: State, owner: Str, id: ExportId) -> Bool {
  was = earlier.exports.row((owner, id)) else return true
  now = @exports.row((owner, id)) else return true
  now.continues(was) and @keeps_parts(earlier, owner, id) and @keeps_pinned(earlier, owner, was)
}

pub spec fn State.keeps_parts(self, earlier: State, owner: Str, id: ExportId) -> Bool {
  every number: PartNumber {
    if earlier.parts.row((owner, id, number)) is some(part) {
      identical(@parts.row((owner, id, number)), some(part))
    }
  }
}

spec fn State.keeps_pinned(self, earlier: State, owner: Str, export: Export) -> Bool {
  @keeps_revision(earlier, owner, 0)
    and @keeps_revision(earlier, owner, export.snapshot.to)
    and if export.supplement is some(closed) {
      @keeps_revision(earlier, owner, closed.to)
    } else {
      true
    }
}

// Whether every record has the same version and body at this revision as it had in `earlier`.
pub spec fn State.keeps_revision(self, earlier: State, owner: Str, revision: Revision) -> Bool {
  opaque
  every key: RecordKey {
    @record_at(owner, key, revision) == earlier.record_at(owner, key, revision)
      and if @record_at(owner, key, revision) is some(version) {
        @stored_body(owner, version) == earlier.stored_body(owner, version)
      } else {
        true
      }
  }
}

// ## Plans

pub spec fn State.part_at(self, owner: Str, id: ExportId, number: Int) -> Part? {
  @parts.row((owner, id, try Int.of(number)))
}
