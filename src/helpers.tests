// Runs the long jobs to their end as the server does, but on a plain State and in tiny batches.
import codec
import sha256
import ./download
import ./export { ExportId, PartNumber }
import ./exporting
import ./leaving
import ./receipts
import ./records { KeyPrefix }
import ./state { State }
import ./sweeping

pub fn plan(edit state: State, id: ExportId, batch_size: Int = 2) {
  while state.export("ann", id).planning is not none {
    exporting.plan_batch(edit state, "ann", id, batch_size)
  }
}

pub fn planned_export(edit state: State, part_limit: Int, prefix: KeyPrefix? = none) -> ExportId {
  id = exporting.begin(edit state, "ann", part_limit, Moment.epoch(), prefix)
  plan(edit state, id)
  id
}

pub fn give_receipt(edit state: State, id: ExportId, number: PartNumber) {
  receipts.save(edit state, "ann", id, number, state.part("ann", id, number).checksum)
}

pub fn erase_with(edit state: State, id: ExportId) {
  leaving.leave(edit state, "ann", id, Moment.epoch())
  plan(edit state, id)
  for number in 1..=state.export("ann", id).part_count() { give_receipt(edit state, id, number) }
  expect leaving.erase(edit state, "ann", id, 2)
}

pub fn sweep_all(edit state: State) {
  while state.sweeps.all().keys().first() is some((owner, id)) {
    sweeping.sweep_batch(edit state, owner, id, 2)
  }
}

pub fn fetch(state: State, id: ExportId, number: PartNumber, offset: Int = 0) -> Text {
  var transfer = download.start(state, "ann", id, number, offset), bytes = List<u8>()
  promised = transfer.remaining()
  while transfer.remaining() > 0 { bytes.append(transfer.next_piece(state, 2)) }
  expect bytes.size == promised
  bytes.utf8_lossy()
}

// An entry as README.md describes it.
pub fn entry(verb: Str, key: Str, body: Str) -> Text {
  "{verb} {key} {body.size} {codec.hex(sha256.sha256(body))}\n{body}\n"
}

// A part's checksum as README.md describes it. No body in the tests has a line that looks like a
// header.
pub fn checksum(part: Str) -> Text {
  headers = part.lines().filter(line => line.cut(' ').0 is "ADD" | "EDIT" | "DELETE")
  codec.hex(sha256.sha256(headers.map(line => "{line}\n").join("")))
}

// Applies a part to a customer's copy, as README.md says a client should. Returns how many entries
// it had. It fails the test if one is cut off, has a wrong checksum or doesn't suit the copy.
pub fn apply(edit copied: Map<Text, Text>, part: Str) -> Int {
  var at = 0, count = 0
  while at < part.size {
    header = part[at..].cut('\n').0
    at += header.size + 1
    count += 1
    match header.split(' ').list()[..] {
      ["DELETE", key] => expect copied.swap_remove(key) is not none
      [verb, key, size, digest] => {
        body = part[at..at + (size.to_int() else panic("no size"))]
        at += body.size + 1
        expect part[at - 1] == '\n' and digest == codec.hex(sha256.sha256(body))
        expect verb == if copied.has(key) { "EDIT" } else { "ADD" }
        copied[key] = body
      }
      else => panic("not a header")
    }
  }

  expect at == part.size
  count
}
