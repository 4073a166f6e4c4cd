// A receipt is the customer's word that they have a part. It belongs to one export, and is swept
// with it.
import ./export { ExportId, PartNumber }
import ./records { Checksum }
import ./rejection { Rejection }
import ./state { change_of_export_follows, State }

pub data Receipt { checksum: Checksum }

pub fn save(edit state: State, owner: Str, id: ExportId, number: PartNumber, checksum: Checksum) {
  // **A receipt needs its part's checksum,** and is for that part alone.
  claim succeeds
    == ((old state).exports.row((owner, id)) is not none
      and (old state).parts.row((owner, id, number))?.checksum == checksum)
  claim if fails { identical(state, old state) }
  claim if succeeds { state.receipts.row((owner, id, number)) is not none }
  claim identical(state.receipts, old state.receipts)
    or state.receipts.differs_only_at(old state.receipts, (owner, id, number))
  claim state.account(owner) == (old state).account(owner)
  claim state.drops_nothing(old state, owner)
  claim state.follows(old state, owner) by { change_of_export_follows(state, old state, owner, id) }

  if checksum != state.part(owner, id, number).checksum { fail Rejection.mismatch }
  if state.receipts.has((owner, id, number)) { return }
  state.receipts.insert((owner, id, number), Receipt { checksum })
}

// The numbers from `first` through `last` that have no receipt, ascending.
pub fn pending(
  state: State,
  owner: Str,
  id: ExportId,
  first: PartNumber,
  last: PartNumber,
) -> List<PartNumber> {
  claim every number: PartNumber {
    result.has(number)
      == (first <= number <= last and state.receipts.row((owner, id, number)) is none)
  }

  var numbers = List<PartNumber>()
  for number in first..=last {
    if not state.receipts.has((owner, id, number)) { numbers.push(number) }
  }

  numbers
}
