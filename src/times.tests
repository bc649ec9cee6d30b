fn utc(text: Str) -> Moment {
  time.parse("{text}:00Z") else panic("a test's time is valid")
}

fn new_york(now: Moment) -> WallClock {
  WallClock { zone: zone.parse_posix("EST5EDT,M3.2.0,M11.1.0") else panic("it's valid"), now }
}

// It's 23:00 on Thursday 7 January in New York.
fn late_evening() -> WallClock { new_york(utc("2027-01-08T04:00")) }

test "an embargo with no date is the next time that the clock shows it" {
  expect late_evening().parse_embargo("23:30") == utc("2027-01-08T04:30")
  expect late_evening().parse_embargo("00:01") == utc("2027-01-08T05:01")
  expect late_evening().parse_embargo("23:00") == utc("2027-01-09T04:00")
  expect late_evening().parse_embargo("22:59") == utc("2027-01-09T03:59")
}

test "a deadline with no date may be up to six hours overdue" {
  expect late_evening().parse_deadline("17:00") == utc("2027-01-07T22:00")
  expect late_evening().parse_deadline("16:59") == utc("2027-01-08T21:59")
  expect new_york(utc("2027-01-08T05:10")).parse_deadline("23:50") == utc("2027-01-08T04:50")
}

expect late_evening().parse_embargo("2026-07-04 12:00") == utc("2026-07-04T16:00")

test "anything else is refused" {
  typed = each("", "6:00", "24:00", "06:00 pm", "06:00:30", "2027-02-30 06:00", "9999-12-31 23:59")
  expect late_evening().parse_embargo(typed) is none
}

test "when the clocks change, an embargo takes the later reading and a deadline the earlier" {
  expect late_evening().parse_embargo("2027-11-07 01:30") == utc("2027-11-07T06:30")
  expect late_evening().parse_deadline("2027-11-07 01:30") == utc("2027-11-07T05:30")
  expect late_evening().parse_embargo("2027-03-14 02:30") == utc("2027-03-14T07:30")
  expect late_evening().parse_deadline("2027-03-14 02:30") == utc("2027-03-14T06:30")
}

test "an embargo with no date is tomorrow's if the clocks have already jumped over it" {
  // It's 03:10, and the clocks went from 02:00 to 03:00 ten minutes ago.
  expect new_york(utc("2027-03-14T07:10")).parse_embargo("02:30") == utc("2027-03-15T06:30")
}

expect late_evening().show(utc("2027-01-08T05:01")) == "Fri 00:01"
expect late_evening().show(utc("2027-01-15T05:01")) == "2027-01-15 00:01"
expect late_evening().show(utc("2027-11-07T06:30")) == "2027-11-07 01:30 EST"

test "an embargo with no date never starts out lifted" (minutes: u32, clock: time.TimeOfDay) {
  now = utc("2027-01-01T00:00") + 1m * (Int(minutes) % 600_000)
  typed = "{clock.hour.zero_pad(2)}:{clock.minute.zero_pad(2)}"
  expect new_york(now).parse_embargo(typed) is some(lifts) and now < lifts <= now + 25h
}

// Watches New York's clock until it shows this minute of the day, or jumps over it. A minute that's
// shown twice counts the second time, and one that's skipped is when it would have come.
fn watch_for(minute: Int, clock: WallClock) -> Moment {
  var moment = clock.now
  loop {
    before = minute_shown(clock, moment)
    moment += 1m
    shown = minute_shown(clock, moment)
    if shown == minute {
      return if minute_shown(clock, moment + 1h) == minute { moment + 1h } else { moment }
    }

    if before < minute < shown { return moment + 1m * (minute - before - 1) }
  }
}

fn minute_shown(clock: WallClock, moment: Moment) -> Int {
  shown = clock.zone.to_local(moment).time
  Int(shown.hour) * 60 + Int(shown.minute)
}

test "an embargo with no date is when a watcher would see it come, as the clocks change or not" {
  midnight = utc(each("2027-01-08T05:00", "2027-03-14T05:00", "2027-11-07T04:00"))
  for elapsed in -60..=240 by 20 {
    clock = new_york(midnight + 1m * elapsed)
    for minute in 0..=240 by 10 {
      typed = "{(minute / 60).zero_pad(2)}:{(minute % 60).zero_pad(2)}"
      expect (clock.now, typed, clock.parse_embargo(typed))
        == (clock.now, typed, some(watch_for(minute, clock)))
    }
  }
}
