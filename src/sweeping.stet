// Dropping an export. It's gone for clients at once, and a background sweep then removes its plan,
// its receipts and the old versions that only it needed. In an erased account, it removes the
// records too.
import tasks
import server/store
import ./export { ExportId }
import ./records { KeyPrefix, RecordKey }
import ./rejection { Rejection }
import ./state { change_of_export_follows, database, State, two_changes_follow, usual_batch_size }
import ./transaction

pub data Sweep {
  next_key: RecordKey? = records.lowest_key,  // None once every record has been pruned.
  prefix: KeyPrefix? = none,  // If there is one, the other records have nothing to prune.
}

pub Sweep is store.Row { removed = ["batches_done"] }

// A sweep whose batch has failed sits out for this long.
const retry_delay = 10s

pub fn drop_export(edit state: State, owner: Str, id: ExportId) {
  claim fails
    == ((old state).exports.row((owner, id)) is none
      or (old state).account(owner).standing == :leaving(id))
  claim if fails { identical(state, old state) }
  claim if succeeds {
    state.exports.row((owner, id)) is none
      and state.exports.differs_only_at(old state.exports, (owner, id))
  }

  claim state.account(owner) == (old state).account(owner)
  claim identical(state.receipts, old state.receipts)
  claim state.follows(old state, owner) by { change_of_export_follows(state, old state, owner, id) }

  export = state.export(owner, id)
  if state.account(owner).standing == :leaving(id) { fail Rejection.frozen }
  state.exports.remove((owner, id))
  state.sweeps.insert((owner, id), Sweep { prefix: export.pinned_prefix() })
}

pub fn sweep_batch(edit state: State, owner: Str, id: ExportId, batch_size: Int) {
  claim identical(state.exports, old state.exports)
  claim every kept: ExportId {
    if (old state).is_valid(owner) and state.exports.row((owner, kept)) is not none {
      state.has_same_receipts(old state, owner, kept)
    }
  }

  claim state.account(owner) == (old state).account(owner)
  claim state.follows(old state, owner)

  var sweep = state.sweeps.get((owner, id)) else panic("a sweep that's due is there")
  if sweep.next_key is some(start) {
    sweep.next_key = state.prune(owner, start, batch_size, sweep.prefix)
  }

  spec pruned = state
  for key in state.parts.all().under((owner, id)).limit(batch_size).keys() {
    state.parts.remove(key)
  }

  for key in state.receipts.all().under((owner, id)).limit(batch_size).keys() {
    state.receipts.remove(key)
  }

  rows_left = state.parts.count_under((owner, id)) + state.receipts.count_under((owner, id))
  if sweep.next_key is none and rows_left == 0 {
    state.sweeps.remove((owner, id))
  } else {
    state.sweeps.put((owner, id), sweep)
  }

  proof change_of_export_follows(state, pruned, owner, id)
  proof two_changes_follow(state, pruned, old state, owner)
}

// Gives each sweep a batch in turn, until the server stops. A sweep has no time at which it's due,
// so this isn't a job for `jobs.when_due`, which goes by the date and logs how late it is.
pub fn run() {
  var retry_at = Map<(Text, ExportId), MonotonicTime>()
  while not tasks.is_canceled() {
    now = Clock.monotonic()
    retry_at.retain((_, at) => at > now)
    keys = database.state().sweeps.all().keys()
    ready = keys.filter(key => not retry_at.has(key))
    if ready.is_empty() { wait_for_other_sweeps(keys) }

    for (owner, id) in ready {
      tasks.isolated(() => take_turn(owner, id)) catch e {
        if tasks.is_canceled() { return }
        Log.line("a sweep failed, and will be tried again: {e}")
        retry_at[(owner, id)] = Clock.monotonic() + retry_delay
      }
    }
  }
}

fn take_turn(owner: Str, id: ExportId) {
  transaction.run_even_if_full((state, _) => {
    // A last batch that seemed to fail may have been saved.
    if state.sweeps.has((owner, id)) { sweep_batch(edit state, owner, id, usual_batch_size) }
  })
}

// Returns once these are no longer all the sweeps, or after `retry_delay`.
fn wait_for_other_sweeps(known: [(Text, ExportId)]) {
  news = database.watch(state => state.sweeps.all().keys() != known) catch _ {
    _ = tasks.sleep(retry_delay)
    return
  }

  _ = news.key.wait_until(retry_delay, () => news.is_due())
}
