import system { FakeDisk }
import ./controller { Now }
import ./fixtures { sample_church }

fn csv_with(status: Str) -> List<u8> {
  "room,start,end,status\nhall,2027-03-01 09:00,2027-03-01 15:00,{status}\n".into_bytes()
}

// One SIGHUP, at this time.
type OneHangup { at: MonotonicTime }

OneHangup is Reload {
  fn wait(self, seen: Int) -> Reload.wait {
    sent = if Clock.monotonic() >= @at { 1 } else { 0 }
    if sent > seen { return :again(sent) }
    if tasks.sleep(if seen == 0 { @at - Clock.monotonic() } else { forever }) is :woke {
      :again(1)
    } else {
      :canceled
    }
  }
}

shared port Reads = Counter { next }

type Counter { count: Int = 0 }

fn Counter.next(edit self) -> Int {
  @count += 1
  @count
}

// A disk on which one read takes this long to hand over what it found.
type Stall { read_number: Int, length: Duration = 10s }

Stall is Fs {
  fn read(self, at: system.At, max_bytes: Int) -> Fs.read {
    found = Fs.read(at, max_bytes)
    if Reads.next() == @read_number { _ = tasks.sleep(@length) }
    found
  }

  forward begin,
    write,
    list,
    list_with_stat,
    stat_path,
    prefetch,
    mkdir,
    mkdir_above,
    rename,
    remove
}

test "a slow reload doesn't bring back a booking that a later one canceled"
    with Fs, Disk, FileInfo, FileControl = FakeDisk.new(), Reads = Counter {} {
  church = sample_church()
  io.save("bookings.csv", csv_with("booked"))
  server = Controller(church, load_calendar("bookings.csv", church), Clock.monotonic())
  with Shared = shared_state.new(server),
      Reloads = shared_state.new(Progress {}),
      Reload = OneHangup { at: Clock.monotonic() + 3s },
      Fs = Stall { read_number: each(1..=4) } {
    tasks.cancel_when(
      () => {
        _ = tasks.sleep(4s)
        io.save("bookings.csv", csv_with("canceled"))
        _ = tasks.sleep(1m)
      },
      () => follow_calendar("bookings.csv", church),
    )

    now = Now { wall: Clock.now(), steady: Clock.monotonic() }
    expect shared_state.change(Shared, (state, _) => state.answer("hall", 14, now))?.state == :idle
  }
}

test "a reload that's stuck holds requests up for a few seconds at most"
    with Fs, Disk, FileInfo, FileControl = FakeDisk.new(), Reads = Counter {} {
  church = sample_church()
  io.save("bookings.csv", csv_with("booked"))
  server = Controller(church, load_calendar("bookings.csv", church), Clock.monotonic())
  with Shared = shared_state.new(server),
      Reloads = shared_state.new(Progress {}),
      Reload = OneHangup { at: Clock.monotonic() + 3s },
      Fs = Stall { read_number: each(1..=4), length: forever } {
    tasks.cancel_when(
      () => {
        _ = tasks.sleep(4s)
        expect tasks.limit_waits(5s, wait_for_reload)
      },
      () => follow_calendar("bookings.csv", church),
    )
  }
}
