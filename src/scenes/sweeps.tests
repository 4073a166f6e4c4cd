// The background sweeps, on a slow or failing disk and with a clock that jumps.
import tasks
import server/scenarios { checkpoint, move_clock, set_disk_fault, wait, write_bytes }
import ../main { with_server }
import ./client { put, send, sign_in }
import ./samples { export_a_and_b }

with scenarios

// Gives ann an export whose sweep takes four batches, since each frees 8 MiB at most.
fn export_old_versions() {
  sign_in("ann")
  keys = List.filled_by(7, at => "film{at}")
  for key in keys { put("ann", key, "x".repeat(4 << 20)) }
  expect send("ann", "EXPORT 1\n") == "OK 1 7\n"
  for key in keys { put("ann", key, "") }
}

// Each number in the line that's followed by a unit of time.
fn durations_in(line: Str) -> List<Duration> {
  words = line.words().list()
  var found = List<Duration>()
  for at in 1..words.size {
    count = words[at - 1].to_int() else continue
    match words[at].trim_chars(ascii_set(",.")) {
      "s" | "seconds" => found.push(1s * count)
      "minutes" => found.push(1m * count)
      "hours" => found.push(1h * count)
      "days" => found.push(24h * count)
      else => {}
    }
  }

  found
}

// Takes the account's other seven places, so that EXPORT is busy while export 1 is being swept.
fn take_other_places(owner: Str) {
  for id in 2..=8 { expect send(owner, "EXPORT 1 nothing/\n") == "OK {id} 0\n" }
}

// Returns the time at which the account got the swept export's place, which has to be soon.
fn wait_for_sweep(owner: Str) -> Int {
  deadline = checkpoint().at + 4m.ms()
  loop {
    reply = write_bytes(owner, "EXPORT 1 nothing/\n", 2m).bytes()
    if reply == "OK 9 0\n" { return checkpoint().at }
    expect reply == "ERR busy\n" and checkpoint().at < deadline
    wait(5s)
  }
}

test "a sweep that lasts over a minute isn't logged as stuck" {
  with_server(() => {
    export_old_versions()
    since = checkpoint()
    set_disk_fault(:slow(25s))
    expect write_bytes("ann", "DROP 1\n", 1m).bytes() == "OK\n"
    for _ in 0..18 { wait(10s) }
    expect since.log_lines().filter(line => line.contains("is down")) == []
  })
}

test "whatever the clock does, sweeps take turns and finish, and no logged wait is made up" {
  jump = each(-24h * 365, 0s, 24h * 365)
  with_server(() => {
    export_old_versions()
    export_a_and_b("anna")
    for owner in ["ann", "anna"] { take_other_places(owner) }
    since = checkpoint()
    set_disk_fault(:slow(25s))
    _ = tasks.map(["ann", "anna"], owner => {
      if owner == "anna" { wait(1s) }
      expect write_bytes(owner, "DROP 1\n", 2m).bytes() == "OK\n"
    })

    move_clock(jump)

    (long, short) = tasks.all(() => wait_for_sweep("ann"), () => wait_for_sweep("anna"))
    expect short < long
    for line in since.log_lines().filter(it => it.contains("wait")) {
      expect durations_in(line).filter(duration => duration > 6m) == []
    }
  })
}

test "a sweep goes on by itself once the disk works again" {
  with_server(() => {
    export_old_versions()
    take_other_places("ann")
    set_disk_fault(:slow(1s))
    expect send("ann", "DROP 1\n") == "OK\n"
    since = checkpoint()
    set_disk_fault(:error)
    wait(1m)
    expect 1 <= since.log_lines().count(line => line.contains("a sweep failed")) <= 6
    set_disk_fault(:ok)
    _ = wait_for_sweep("ann")
  })
}
