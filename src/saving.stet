// Keeps the rooms' measurements in the file that --rates names.
import io
import settings
import ./history { History }
import ./rates_file

// A missing file means that nothing has been learned.
pub fn load_rates(path: Path) -> Map<Text, History> {
  source = io.read(path) catch e {
    if e.reason is :missing { return Map() }
    fail settings.invalid("--rates", "{e}")
  }

  rates_file.parse(source) catch e { fail settings.invalid("--rates", "not a file of rates: {e}") }
}
