// Keeps the rooms' measurements in the file that --rates names.
import cores
import io
import settings
import shared_state
import tasks
import ./history { History }
import ./live { Shared }
import ./rates_file

const check_interval = 10s
const save_time_limit = 30s
const stop_time_limit = 10s

// A missing file means that nothing has been learned.
pub fn load_rates(path: Path) -> Map<Text, History> {
  source = io.read(path) catch e {
    if e.reason is :missing { return Map() }
    fail settings.invalid("--rates", "{e}")
  }

  rates_file.parse(source) catch e { fail settings.invalid("--rates", "not a file of rates: {e}") }
}

fn latest_histories() -> Frozen<Map<Text, History>> {
  shared_state.read(Shared, server => server.histories)
}

// Returns false if it failed. Another thread does the writing, so a hung disk holds up no answer.
fn save(path: Path, histories: Map<Text, History>, time_limit: Duration) -> Bool {
  contents = rates_file.encode(histories)
  tasks.limit_waits(
    time_limit,
    () => cores.without_blocking(() => io.save(path, contents)),
  ) catch e {
    if not tasks.is_canceled() { Log.line("couldn't save the rates: {e}") }
    return false
  }

  true
}

// Saves each change, until canceled. It also saves at once, since a room that has just lost its
// measurements mustn't find them in the file at a later start.
pub fn keep_saved(path: Path) {
  var saved: Frozen<Map<Text, History>>? = none
  loop {
    latest = latest_histories()
    if saved != latest {
      saved = if save(path, latest, save_time_limit) { latest } else { none }
    }

    if tasks.sleep(check_interval) is not :woke { return }
  }
}

// Call this once the last request has been answered.
pub fn save_at_stop(path: Path) {
  if save(path, latest_histories(), stop_time_limit) { return }
  _ = tasks.sleep(1s)
  _ = save(path, latest_histories(), stop_time_limit)
}
