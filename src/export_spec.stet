// What stays true of an account's exports, whatever is done to the account. None of this runs.
part of state

// An ID is only in use once it's been given out, and only a dropped export is ever swept.
pub spec fn State.has_valid_export(self, owner: Str, id: ExportId) -> Bool {
  opaque
  account = @account(owner)
  match (@exports.row((owner, id)), @sweeps.row((owner, id))) {
    (some(export), none) => id <= account.last_export
      and export.ends_by(account.revision)
      and @has_plan(owner, id, export)
      and @has_true_counts(owner, export)
      and @has_no_parts_after(owner, id, export.last_part())
      and @has_true_receipts(owner, id)
    (none, some(_)) => id <= account.last_export
    (none, none) => id <= account.last_export
      or (@has_no_parts_after(owner, id, 0) and @has_true_receipts(owner, id))
    (some(_), some(_)) => false
  }
}

// ## Plans

pub spec fn State.part_at(self, owner: Str, id: ExportId, number: Int) -> Part? {
  @parts.row((owner, id, try Int.of(number)))
}

spec fn State.has_no_parts_after(self, owner: Str, id: ExportId, last: Int) -> Bool {
  every number: PartNumber {
    @parts.row((owner, id, number)) is none or 1 <= number <= last
  }
}

// **The plan is right,** as far as it has got.
pub spec fn State.has_plan(self, owner: Str, id: ExportId, export: Export) -> Bool {
  Export { part_limit, snapshot, supplement, planning, has_pinned_all: _ } = export
  match supplement {
    none => @has_section_plan(owner, id, 0, snapshot, planning, part_limit)
    some(closed) => @has_section_plan(owner, id, 0, snapshot, none, part_limit)
      and @has_section_plan(owner, id, snapshot.parts, closed, planning, part_limit)
  }
}

// **The counts of records are right.** Each is how many the customer has after that section.
pub spec fn State.has_true_counts(self, owner: Str, export: Export) -> Bool {
  opaque
  Export { snapshot, supplement, planning, .. } = export
  first = @entries_between(owner, snapshot.scope())
  closed = supplement else return is_counted(snapshot, planning, first, 0)
  is_counted(snapshot, none, first, 0)
    and is_counted(closed, planning, @entries_between(owner, closed.scope()), records_gained(first))
}

// The customer has `held` records before the section, whose entries are `all`.
spec fn is_counted(section: Section, planning: Planning?, all: [Entry], held: Int) -> Bool {
  match planning {
    some(rest) => rest.record_count == held + records_gained(all[..rest.planner.start(all)])
    none => section.records is some(count) and count == held + records_gained(all)
  }
}

// Here and below, a section's parts are numbered on from `base`.
pub spec fn State.has_section_plan(
  self,
  owner: Str,
  id: ExportId,
  base: PartNumber,
  section: Section,
  planning: Planning?,
  limit: PartLimit,
) -> Bool {
  opaque
  all = @entries_between(owner, section.scope())
  end = @end_of_parts(owner, id, base, section.parts, all)
  @has_parts_of(owner, id, base, section.parts, all, limit)
    and if planning is some(rest) { rest.goes_on_from(all, end, limit) } else { end == all.size }
}

// Whether the first part begins with the first entry, and each other where the one before it ends.
pub spec fn State.has_parts_of(
  self,
  owner: Str,
  id: ExportId,
  base: PartNumber,
  count: Int,
  all: [Entry],
  limit: PartLimit,
) -> Bool {
  count >= 0 and every i in 0..count {
    @part_at(owner, id, base + i + 1) is some(part)
      and part.is_cut_from(all, @end_of_parts(owner, id, base, i, all), limit)
  }
}

// The index in `all` at which a section's first `count` parts end.
pub spec fn State.end_of_parts(
  self,
  owner: Str,
  id: ExportId,
  base: PartNumber,
  count: Int,
  all: [Entry],
) -> Int {
  if count > 0 and @part_at(owner, id, base + count) is some(part) {
    part.contents.end(all)
  } else {
    0
  }
}

// ## Parts

// The entries that were planned for a part. There are none if there's no such part.
pub spec fn State.part_entries(self, owner: Str, id: ExportId, number: PartNumber) -> [Entry] {
  export = @exports.row((owner, id)) else return []
  part = @parts.row((owner, id, number)) else return []
  section = export.section_of(number)
  part.contents.run(@entries_between(owner, section.scope()))
}

pub spec fn State.part_bytes(self, owner: Str, id: ExportId, number: PartNumber) -> List<u8> {
  @run_bytes(owner, @part_entries(owner, id, number))
}

pub spec fn State.run_bytes(self, owner: Str, run: [Entry]) -> List<u8> {
  run.flat_map(entry => @entry_bytes(owner, entry))
}

// An entry as README.md gives it, with its whole body.
pub spec fn State.entry_bytes(self, owner: Str, entry: Entry) -> List<u8> {
  opaque
  version = entry.version() else return entry.header_line()
  entry.header_line() + (@stored_body(owner, version) else []) + ['\n']
}

pub spec fn State.has_bodies_of(self, owner: Str, run: [Entry]) -> Bool {
  every entry in run {
    if entry.version() is some(version) { @has_body(owner, version) }
  }
}
