import ./helpers { entry, fetch, planned_export }

fn account_with(contents: [(RecordKey, Str)]) -> State {
  var state = State.new()
  for (key, body) in contents { state.put("ann", key, body) }
  state
}

test "parts hold the records of their moment, in the order of their keys" {
  var state = account_with([("c", "three"), ("a", "one"), ("b", "")])
  id = planned_export(edit state, 160)
  state.put("ann", "a", "edited")
  state.put("ann", "aa", "added")
  state.delete("ann", "c")

  expect fetch(state, id, 2) == entry("ADD", "c", "three")
  expect fetch(state, id, 1) == entry("ADD", "a", "one") + entry("ADD", "b", "")
  for number in [0, 3] { expect fetch(state, id, number) fails :missing }
}

test "a part can be resumed at any byte" {
  var state = account_with([("a", "one"), ("b", ""), ("c", "three\n"), ("d", "four")])
  id = planned_export(edit state, 1_000)
  whole = fetch(state, id, 1)
  for offset in 0..=whole.size { expect fetch(state, id, 1, offset) == whole[offset..] }
  expect fetch(state, id, 1, whole.size + 1) fails :offset
}

test "a large record is sent a chunk at a time, and can be resumed around any chunk's edge" {
  size = each(chunk_size - 1, chunk_size, chunk_size + 1, 2 * chunk_size + 5)
  large = "0123456".repeat(size).first_bytes(size)
  var state = account_with([("a", "small"), ("b", large), ("c", "small")])
  id = planned_export(edit state, 1 << 30)
  whole = entry("ADD", "a", "small") + entry("ADD", "b", large) + entry("ADD", "c", "small")
  body_start = whole.size - entry("ADD", "c", "small").size - size - 1

  for edge in [1, body_start, body_start + min(size, chunk_size), body_start + size] {
    for offset in edge - 1..=edge + 1 {
      var transfer = start(state, "ann", id, 1, offset), received = List<u8>()
      while transfer.remaining() > 0 {
        piece = transfer.next_piece(state, 10)
        expect piece.size < chunk_size + 1_000
        received.append(piece)
      }

      expect received == whole[offset..]
    }
  }
}

test "an edit between two pieces doesn't reach the download" {
  large = "x".repeat(piece_size)
  var state = account_with([("a", large), ("b", large), ("c", "small")])
  id = planned_export(edit state, 1 << 30)

  var transfer = start(state, "ann", id, 1, 0)
  expect transfer.next_piece(state, 10) == entry("ADD", "a", large)
  state.delete("ann", "b")
  state.put("ann", "c", "edited")
  expect transfer.next_piece(state, 10) == entry("ADD", "b", large)
  expect transfer.next_piece(state, 10) == entry("ADD", "c", "small")
  expect transfer.remaining() == 0
}
