// The stored data, and the rules that every change to it has to follow.
import server/saved_state
import server/store
import ./records { RecordKey }
import ./rejection { Rejection }

data Body { bytes: List<u8> }

// Every key begins with the name of the account that owns the row.
pub type State { bodies: store.Table<(Text, RecordKey), Body, store.OnDisk> = store.Table() }

pub State is store.Tables

pub const database = saved_state.Database<State>.new()

pub State is saved_state.Stored {
  fn rules(_before: State, _after: State, edit _tx: saved_state.Tx) {}
}

pub fn State.put(edit self, owner: Str, key: RecordKey, bytes: [u8]) {
  @bodies.put((owner, key), Body { bytes })
}

pub fn State.get(self, owner: Str, key: RecordKey) -> List<u8> {
  @bodies.get((owner, key))?.bytes else fail Rejection.missing
}
