// Why a request was rejected. The client gets "ERR" and the case's name, and nothing has changed.
pub type Rejection =
  | missing   // There's no such record, export or part.
  | quota     // The account would have too many records, bytes or exports.
  | offset    // The offset is past the end of the part.
  | busy      // There will be room for another export once the dropped ones have been swept.
  | mismatch  // The checksum isn't the manifest's for that part.
  // The account is leaving, so its records and the export that it leaves with can't change.
  | frozen
  | stale    // There has been a write since the export was closed.
  | partial  // The export has a prefix, so the account can't leave with it.
  | order    // The account isn't leaving with that export.
  | pending  // One of the export's parts has no receipt.
  | gone     // The account has been erased.
