fn version_at(written: Revision) -> Version { Version { written, size: 0, checksum: [0; 32] } }

test "a version is seen from its own revision, up to the one that ends it" {
  var history = History.new()
  history.put(version_at(2))
  history.put(version_at(4))
  history.delete(5)
  history.put(version_at(6))

  seen = List.filled_by(8, revision => history.at(revision)?.written)
  expect seen == [none, none, 2, 2, 4, none, 6, 6]
}

type Step = put | delete | write_another_record | pin | unpin

test "pruning keeps the current version and the pinned ones, and no others" (steps: List<Step>) {
  var history = History.new(), pins = List<Revision>()
  var model: List<Version?> = [none]  // The record at every revision.
  for step in steps {
    next = model.size
    match step {
      :put => {
        history.put(version_at(next))
        model.push(version_at(next))
      }
      :delete => {
        history.delete(next)
        model.push(none)
      }
      :write_another_record => model.push(model[next - 1])
      :pin => pins.push(next - 1)
      :unpin => if not pins.is_empty() { _ = pins.remove(0) }
    }

    before = history.versions()
    pruned = history.prune(pins, max_bytes: Int.max_value())
    expect pruned.forgotten == before.filter(version => not history.versions().has(version))
    expect not pruned.has_more

    needed = pins + [model.size - 1]
    for revision in needed { expect history.at(revision) == model[revision] }
    for version in history.versions() { expect needed.any(revision => model[revision] == version) }
  }
}

test "pruning stops at the first version that doesn't fit, and says that there's more" {
  var history = History.new()
  for written in 1..=4 { history.put(Version { ..version_at(written), size: 10 }) }
  max_bytes = each(0, 9, 10, 29, 30)
  pruned = history.prune([], max_bytes)
  expect pruned.forgotten.size == max_bytes / 10 and pruned.has_more == (max_bytes < 30)
}
