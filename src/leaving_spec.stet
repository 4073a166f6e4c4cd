// What stays true of an account's standing and its receipts. None of this runs.
part of state

// A frozen account is at the closing time of an export with no prefix, and an erased one has no
// exports.
pub spec fn State.has_valid_standing(self, owner: Str) -> Bool {
  account = @account(owner)
  match account.standing {
    :active => true
    :leaving(id) => @exports.row((owner, id)) is some(export)
      and export.snapshot.prefix is none
      and export.supplement?.to == account.revision
    :erased => every id: ExportId { @exports.row((owner, id)) is none }
  }
}

// **A freeze stops all writes, erasing needs every receipt, and it's for good.**
pub spec fn State.respects_standing(self, earlier: State, owner: Str) -> Bool {
  match earlier.account(owner).standing {
    :active => not @is_erased(owner)
    :leaving(id) => @account(owner).revision == earlier.account(owner).revision
      and (not @is_erased(owner) or earlier.is_delivered(owner, id))
    :erased => @is_erased(owner)
  }
}

// Whether the export is planned to its end, and each of its parts has a receipt.
pub spec fn State.is_delivered(self, owner: Str, id: ExportId) -> Bool {
  export = @exports.row((owner, id)) else return false
  export.planning is none and @has_receipts_through(owner, id, export.last_part())
}

pub spec fn State.has_receipts_through(self, owner: Str, id: ExportId, last: Int) -> Bool {
  every number: PartNumber {
    if 1 <= number <= last { @receipts.row((owner, id, number)) is not none }
  }
}

// Each receipt is for a planned part, and has its checksum.
pub spec fn State.has_true_receipts(self, owner: Str, id: ExportId) -> Bool {
  every number: PartNumber {
    if @receipts.row((owner, id, number)) is some(receipt) {
      @parts.row((owner, id, number))?.checksum == receipt.checksum
    }
  }
}
