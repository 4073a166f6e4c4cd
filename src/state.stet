// The stored data, and the rules that every change to it has to follow.
import server/saved_state
import server/store
import ./records { RecordKey }
import ./rejection { Rejection }

data Body { bytes: List<u8> }

pub type State { bodies: store.Table<RecordKey, Body, store.OnDisk> = store.Table() }

pub State is store.Tables

pub const database = saved_state.Database<State>.new()

pub State is saved_state.Stored {
  fn rules(_before: State, _after: State, edit _tx: saved_state.Tx) {}
}

pub fn State.put(edit self, key: RecordKey, bytes: [u8]) { @bodies.put(key, Body { bytes }) }

pub fn State.get(self, key: RecordKey) -> List<u8> {
  @bodies.get(key)?.bytes else fail Rejection.missing
}
