// Shares the controller among tasks, and keeps its calendar up to date.
import io
import settings
import shared_state { SharedState }
import tasks
import ./building { Building }
import ./calendar { Calendar }
import ./calendar_file
import ./controller { Controller }

const check_interval = 2s
const hangup_handled = tasks.Notify.new()

pub shared port Shared = SharedState<Controller>

// How many SIGHUPs have been acted on.
pub shared port Hangups = SharedState<Int>

pub fn load_calendar(path: Path, church: Building) -> Calendar {
  calendar_file.parse(io.read(path), church) catch e { fail settings.invalid("--calendar", "{e}") }
}

fn install(bookings: Calendar) {
  shared_state.change(Shared, (server, _) => server.reload(bookings))
}

// `settings.on_reload` hears SIGHUP too, but doesn't say when it has finished.
fn reload_on_hangups(path: Path, church: Building) {
  var handled = 0
  while Reload.wait(handled) is :again(sent) {
    install(load_calendar(path, church)) catch e { Log.line("kept the last good calendar: {e}") }

    handled = sent
    shared_state.change(Hangups, (count, _) => count = sent)
    hangup_handled.wake_all()
  }
}

// Reloads the calendar when its file changes, or on SIGHUP, until canceled.
pub fn follow_calendar(path: Path, church: Building) {
  _ = tasks.all(
    () => settings.on_reload(
      [path],
      check_interval,
      _ => load_calendar(path, church),
      bookings => install(bookings),
    ),
    () => reload_on_hangups(path, church),
  )
}

// Keeps a request that follows a SIGHUP from overtaking the reload. Returns false if canceled.
pub fn wait_for_reload() -> Bool {
  :again(sent) = Reload.wait(-1) else return false
  hangup_handled.wait_until(() => shared_state.read(Hangups, handled => handled >= sent))
}
