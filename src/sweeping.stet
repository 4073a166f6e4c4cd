// Dropping an export. It's gone for clients at once, and a background sweep then removes its plan,
// its receipts and the old versions that only it needed. In an erased account, it removes the
// records too.
import server/jobs
import server/store
import ./export { ExportId }
import ./records { KeyPrefix, RecordKey }
import ./rejection { Rejection }
import ./state { change_of_export_follows, database, State, two_changes_follow, usual_batch_size }

pub data Sweep {
  next_key: RecordKey? = records.lowest_key,  // None once every record has been pruned.
  batches_done: Int = 0,
  prefix: KeyPrefix? = none,  // If there is one, the other records have nothing to prune.
}

pub data SweepIndexes { due: store.Due }

pub SweepIndexes is store.Indexes<(Text, ExportId), Sweep> {
  // Every sweep is overdue, whatever the clock says, and the one that has had fewest turns is next.
  fn add_keys(edit self, _id: (Text, ExportId), sweep: Sweep) {
    @due.add(Moment.from_ms(sweep.batches_done))
  }
}

pub fn drop_export(edit state: State, owner: Str, id: ExportId) {
  claim fails
    == ((old state).exports.row((owner, id)) is none
      or (old state).account(owner).standing == :leaving(id))
  claim if fails { identical(state, old state) }
  claim if succeeds {
    state.exports.row((owner, id)) is none
      and state.exports.differs_only_at(old state.exports, (owner, id))
  }

  claim state.account(owner) == (old state).account(owner)
  claim identical(state.receipts, old state.receipts)
  claim state.follows(old state, owner) by { change_of_export_follows(state, old state, owner, id) }

  export = state.export(owner, id)
  if state.account(owner).standing == :leaving(id) { fail Rejection.frozen }
  state.exports.remove((owner, id))
  state.sweeps.insert((owner, id), Sweep { prefix: export.pinned_prefix() })
}

pub fn sweep_batch(edit state: State, owner: Str, id: ExportId, batch_size: Int) {
  claim identical(state.exports, old state.exports)
  claim every kept: ExportId {
    if (old state).is_valid(owner) and state.exports.row((owner, kept)) is not none {
      state.has_same_receipts(old state, owner, kept)
    }
  }

  claim state.account(owner) == (old state).account(owner)
  claim state.follows(old state, owner)

  var sweep = state.sweeps.get((owner, id)) else panic("a sweep that's due is there")
  if sweep.next_key is some(start) {
    sweep.next_key = state.prune(owner, start, batch_size, sweep.prefix)
  }

  spec pruned = state
  for key in state.parts.all().under((owner, id)).limit(batch_size).keys() {
    state.parts.remove(key)
  }

  for key in state.receipts.all().under((owner, id)).limit(batch_size).keys() {
    state.receipts.remove(key)
  }

  rows_left = state.parts.count_under((owner, id)) + state.receipts.count_under((owner, id))
  if sweep.next_key is none and rows_left == 0 {
    state.sweeps.remove((owner, id))
  } else {
    sweep.batches_done += 1
    state.sweeps.put((owner, id), sweep)
  }

  proof change_of_export_follows(state, pruned, owner, id)
  proof two_changes_follow(state, pruned, old state, owner)
}

// Goes on until the server stops.
pub fn run() {
  jobs.when_due(
    database,
    state => state.sweeps.times(it => it.due),
    (state, tx, (owner, id)) => {
      tx.allow_when_full()
      sweep_batch(edit state, owner, id, usual_batch_size)
    },
  )
}
