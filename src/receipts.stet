// A receipt is the customer's word that they have a part. It belongs to one export, and is swept
// with it.
import ./export { ExportId, PartNumber }
import ./records { Checksum }
import ./rejection { Rejection }
import ./state { State }

pub data Receipt { checksum: Checksum }

pub fn save(edit state: State, owner: Str, id: ExportId, number: PartNumber, checksum: Checksum) {
  if checksum != state.part(owner, id, number).checksum { fail Rejection.mismatch }
  if state.receipts.has((owner, id, number)) { return }
  state.receipts.insert((owner, id, number), Receipt { checksum })
}

// The numbers from `first` through `last` that have no receipt, ascending.
pub fn pending(
  state: State,
  owner: Str,
  id: ExportId,
  first: PartNumber,
  last: PartNumber,
) -> List<PartNumber> {
  var numbers = List<PartNumber>()
  for number in first..=last {
    if not state.receipts.has((owner, id, number)) { numbers.push(number) }
  }

  numbers
}
