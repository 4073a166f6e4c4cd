// Looking up an export, its parts and its receipts.
part of state

pub fn State.export(self, owner: Str, id: ExportId) -> Export {
  if @exports.get((owner, id)) is some(export) { return export }
  @account(owner).check_present()
  fail Rejection.missing
}

fn State.exports_of(self, owner: Str) -> List<Export> { @exports.all().under(owner).values() }

pub fn State.part(self, owner: Str, id: ExportId, number: PartNumber) -> Part {
  _ = @export(owner, id)  // A dropped export's parts stay in the table until they're swept.
  @parts.get((owner, id, number)) else fail Rejection.missing
}

// Whether each part that has been planned has a receipt. Counting them doesn't read the rows.
pub fn State.has_all_receipts(self, owner: Str, id: ExportId, export: Export) -> Bool {
  // The store's counts stop at 2^50, which is far beyond the quotas.
  spec last = export.last_part()
  spec is_saved =
    @has_valid_export(owner, id) and identical(@exports.row((owner, id)), some(export))
  claim if is_saved and last < 1 << 50 { result == @has_receipts_through(owner, id, last) }
  claim if is_saved and result { @has_receipts_through(owner, id, last) }

  walk = @receipts.all().under((owner, id))
  spec rows = walk.rows_left()
  proof {
    if is_saved { counting_finds_any_gap(self, owner, id, last, rows) }
  }

  walk.count() == export.part_count()
}
