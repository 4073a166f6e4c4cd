import ./entries { Change }

fn plan(run: [Entry], limit: PartLimit, batch_size: Int = 1_000) -> List<Part> {
  var planner = Planner(limit), parts = List<Part>()
  for batch in run.chunks(batch_size) { parts.append(planner.add_all(batch, proof_only(run))) }
  if planner.finish(proof_only(run)) is some(last) { parts.push(last) }
  parts
}

// Each of these takes 9 bytes.
fn deletions(keys: [RecordKey]) -> List<Entry> { keys.map(key => Entry { key, change: :deleted }) }

fn sizes(parts: [Part]) -> List<Int> { parts.map(part => part.contents.size) }

test "a part is filled up to its limit exactly" {
  run = deletions(["a", "b", "c"])
  expect sizes(plan(run, 27)) == [27]
  expect sizes(plan(run, 26)) == [18, 9]
  expect sizes(plan(run, 17)) == [9, 9, 9]
  expect sizes(plan(run, Int.max_value())) == [27]
  expect plan([], 1).is_empty()
}

test "an entry that's over the limit gets a part to itself" {
  run = deletions(["a", "b".repeat(100), "c", "d"])
  expect sizes(plan(run, 50)) == [9, 108, 18]
}

test "the parts describe every entry once, however the entries are batched" (
  changes: List<Change>,
  spare: u16,
  batch_size: u8,
) {
  limit = Int(spare) + 1
  run = List.filled_by(changes.size, i => Entry { key: "key-{i}", change: changes[i] })
  var at = 0
  for part in plan(run, limit, Int(batch_size) + 1) {
    inside = run[at..at + part.contents.added + part.contents.edited + part.contents.deleted]
    at += inside.size
    expect part.contents == Contents {
      first_key: inside[0].key,
      size: inside.sum(entry => entry.size()),
      added: inside.count(entry => entry.change is :added(_)),
      edited: inside.count(entry => entry.change is :edited(_)),
      deleted: inside.count(entry => entry.change is :deleted),
    }

    expect part.checksum == sha256.sha256(inside.map(entry => entry.header()).join(""))
    expect part.contents.size <= limit or inside.size == 1
    if run.get(at) is some(next) { expect part.contents.size + next.size() > limit }
  }

  expect at == run.size
}
