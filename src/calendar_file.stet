// Reads the booking calendar from CSV, as a spreadsheet or a booking system exports it.
import csv
import tzdata
import zone
import ./building { Building, Temperature, parse_temperature }
import ./calendar { Booking, Calendar, Meeting }

data Row is csv.Csv { room: Text, start: zone.LocalTime, end: zone.LocalTime }

pub table Problem | message: LogLine {
  missing_column  | "the columns must include room, start, end and status"
  unknown_status  | "the status must be booked or canceled"
  unknown_room    | "the building has no such room"
  backward        | "the end must be after the start"
  bad_temperature | "the temperature must be blank, or a number from -100 to 200"
}

pub data BadLine { line: Int, problem: Problem }

pub BadLine is Shown {
  fn text(self) -> LogLine { "line {@line}: {@problem.message}" }
}

table is_canceled_status(status: Str) -> Bool? {
  "booked" or ""            => false
  "canceled" or "cancelled" => true
  else                      => none
}

// Returns the earliest and the latest instant that a local time could mean. They differ only
// around a change of the clocks.
fn meanings(time_zone: zone.Zone, local: zone.LocalTime) -> (Moment, Moment) {
  match time_zone.to_moment(local) {
    :unique(moment) => (moment, moment)
    :ambiguous(earlier, later) | :skipped(earlier, later) => (earlier, later)
  }
}

fn is_canceled_row(reader: csv.Reader) -> Bool {
  status = reader.get("status") else panic("the header was checked")
  is_canceled_status(status.trim().lower_ascii())
    else fail BadLine { line: reader.line, problem: :unknown_status }
}

// Returns none if the cell is blank, or there's no such column.
fn read_temperature(reader: csv.Reader) -> Temperature? {
  cell = try reader.get("temperature")
  if cell.is_blank() { return none }
  some(parse_temperature(cell.trim())
    else fail BadLine { line: reader.line, problem: :bad_temperature })
}

fn read_booking(reader: csv.Reader, church: Building, time_zone: zone.Zone) -> Booking {
  line = reader.line
  row = reader.decode<Row>(csv.RecordOptions { trim_cells: true })
  if not church.rooms.has(row.room) { fail BadLine { line, problem: :unknown_room } }

  (start, _) = meanings(time_zone, row.start)
  (_, end) = meanings(time_zone, row.end)
  if end <= start { fail BadLine { line, problem: :backward } }
  meeting = Meeting { start, end, temperature: read_temperature(reader) }
  Booking { room: row.room, meeting, is_canceled: is_canceled_row(reader) }
}

pub fn parse(source: [u8], church: Building) -> Calendar {
  // The columns that matter are ASCII, so a title in a spreadsheet's own encoding does no harm.
  text = source.utf8_lossy()
  var reader = csv.named_reader(text, ',')
  reader.rename_columns(name => name.trim().lower_ascii())
  if not ["room", "start", "end", "status"].all(name => reader.names.has(name)) {
    fail BadLine { line: 1, problem: :missing_column }
  }

  time_zone = tzdata.load(church.time_zone) else panic("the zone was checked with the building")
  var bookings = List<Booking>()
  while reader.next() {
    if reader.row.all(cell => cell.is_blank()) { continue }
    booking = read_booking(reader, church, time_zone) catch e {
      // Refusing the file would keep the last one in use, and this booking with it.
      if is_canceled_row(reader) { continue }
      fail e
    }

    bookings.push(booking)
  }

  Calendar(bookings, church.bridge_minutes * 1m)
}
