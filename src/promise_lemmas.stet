// Steps that the proofs in promises.stet share.
part of promises

proof fn entry_bytes_stay(after: State, before: State, owner: Str, scope: Scope) {
  require after.keeps_records_at_revision(before, owner, scope.prefix, scope.to)
  claim every entry in before.entries_between(owner, scope) {
    after.entry_bytes(owner, entry) == before.entry_bytes(owner, entry)
  }

  entries_are_complete(before, owner, scope)
}

proof fn run_bytes_stay(after: State, before: State, owner: Str, run: [Entry]) {
  require every entry in run {
    after.entry_bytes(owner, entry) == before.entry_bytes(owner, entry)
  }

  claim after.run_bytes(owner, run) == before.run_bytes(owner, run)
}

proof fn parts_join_up(
  state: State,
  owner: Str,
  id: ExportId,
  export: Export,
  base: PartNumber,
  section: Section,
  count: Int,
) {
  spec all = state.entries_between(owner, section.scope())
  spec end = state.end_of_parts(owner, id, base, count, all)

  require identical(state.exports.row((owner, id)), some(export)), 0 <= count <= section.parts
  require (base == 0 and section == export.snapshot)
    or (base == export.snapshot.parts and export.supplement == section)
  require state.has_parts_of(owner, id, base, section.parts, all, export.part_limit)

  claim 0 <= end <= all.size and identical(fetched(state, owner, id, base, count), all[..end])

  if count == 0 { return }
  parts_join_up(state, owner, id, export, base, section, count - 1)
}

proof fn parts_make_up_sections(state: State, owner: Str, id: ExportId, export: Export) {
  require state.has_valid_export(owner, id), identical(state.exports.row((owner, id)), some(export))
  require export.planning is none or export.supplement is not none

  spec snapshot = export.snapshot
  claim identical(
    fetched(state, owner, id, 0, snapshot.parts),
    state.entries_between(owner, snapshot.scope()),
  )
  claim if export.planning is none and export.supplement is some(closed) {
    identical(
      fetched(state, owner, id, snapshot.parts, closed.parts),
      state.entries_between(owner, closed.scope()),
    )
  }

  parts_join_up(state, owner, id, export, 0, snapshot, snapshot.parts)
  if export.planning is none and export.supplement is some(closed) {
    parts_join_up(state, owner, id, export, snapshot.parts, closed, closed.parts)
  }
}

proof fn key_comes_at_most_once(run: [Entry], key: RecordKey) {
  require is_in_key_order(run)
  claim run.filter(entry => entry.key == key).size <= 1

  last = run.last() else return
  key_comes_at_most_once(run[..run.size - 1], key)
  prove identical(run, run[..run.size - 1] + [last])
}

proof fn section_mentions_key_once(state: State, owner: Str, scope: Scope, key: RecordKey) {
  spec mentions = state.entries_between(owner, scope).filter(entry => entry.key == key)
  claim match state.change_of(owner, key, scope) {
    some(change) => mentions.size == 1 and mentions[0].change == change
    none => mentions.size == 0
  }

  entries_are_complete(state, owner, scope)
  key_comes_at_most_once(state.entries_between(owner, scope), key)
}
