// Shares the controller among tasks, and keeps its calendar up to date.
import io
import settings
import shared_state { SharedState }
import tasks
import ./building { Building }
import ./calendar { Calendar }
import ./calendar_file
import ./controller { Controller }

const check_interval = 2s
const hangup_time_limit = 5s  // Requests wait for that reload, while their last answers run out.
const hangup_handled = tasks.Notify.new()

pub shared port Shared = SharedState<Controller>

// Reads of the calendar are numbered from 1, in the order that they begin.
pub data Progress { hangups_handled: Int = 0, last_begun: Int = 0, last_installed: Int = 0 }

pub shared port Reloads = SharedState<Progress>

data Version { number: Int, bookings: Calendar }

pub fn load_calendar(path: Path, church: Building) -> Calendar {
  calendar_file.parse(io.read(path), church) catch e { fail settings.invalid("--calendar", "{e}") }
}

fn read_version(path: Path, church: Building) -> Version {
  number = shared_state.change(Reloads, (progress, _) => {
    progress.last_begun += 1
    progress.last_begun
  })

  Version { number, bookings: load_calendar(path, church) }
}

// Two tasks read the file, and a slow read mustn't undo a cancellation that a later one found.
fn install(version: Version) {
  if version.number < shared_state.read(Reloads, progress => progress.last_installed) { return }
  shared_state.change(Reloads, (progress, _) => progress.last_installed = version.number)
  shared_state.change(Shared, (server, _) => server.reload(version.bookings))
}

// `settings.on_reload` hears SIGHUP too, but doesn't say when it has finished.
fn reload_on_hangups(path: Path, church: Building) {
  var handled = 0
  while Reload.wait(handled) is :again(sent) {
    install(tasks.limit_waits(hangup_time_limit, () => read_version(path, church))) catch e {
      Log.line("kept the last good calendar: {e}")
    }

    handled = sent
    shared_state.change(Reloads, (progress, _) => progress.hangups_handled = sent)
    hangup_handled.wake_all()
  }
}

// Reloads the calendar when its file changes, or on SIGHUP, until canceled.
pub fn follow_calendar(path: Path, church: Building) {
  _ = tasks.all(
    () => settings.on_reload(
      [path],
      check_interval,
      _ => read_version(path, church),
      version => install(version),
    ),
    () => reload_on_hangups(path, church),
  )
}

// Keeps a request that follows a SIGHUP from overtaking the reload. Returns false if canceled.
pub fn wait_for_reload() -> Bool {
  :again(sent) = Reload.wait(-1) else return false
  hangup_handled.wait_until(
    () => shared_state.read(Reloads, progress => progress.hangups_handled >= sent)
  )
}
