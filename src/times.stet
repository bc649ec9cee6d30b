// Reads and shows times as the newsroom's clock has them. A time is typed as 23:30, or with its
// date as 2027-01-08 06:00.
import time
import zone { LocalTime, Zone }

// A deadline that has no date may be this far in the past, since stories are often filed late.
const overdue_window = 6h

// A time within this many days of today is shown with its weekday in place of its date.
const weekday_window = 3

pub data WallClock { zone: Zone, now: Moment }

// When the clocks change, a local time may stand for two moments. This says which is the safe one.
type Lean = earlier | later

pub fn WallClock.parse_deadline(self, typed: Str) -> Moment? {
  @parse(typed, @now - overdue_window, :earlier)
}

// An embargo that has no date is always still to come, so 00:01 holds a story that's filed at
// 23:00.
pub fn WallClock.parse_embargo(self, typed: Str) -> Moment? {
  claim if typed.words().list().size == 1 and result is some(lifts) { @now < lifts }

  @parse(typed, @now + 1us, :later)
}

pub fn WallClock.show(self, moment: Moment) -> Text {
  local = @zone.to_local(moment)
  is_near = time.days_between(@zone.to_local(@now).date, local.date).abs() <= weekday_window
  day = if is_near { "%a" } else { "%Y-%m-%d" }
  suffix = if @zone.to_moment(local) is :ambiguous(_, _) { " %Z" } else { "" }
  @zone.format("{day} %H:%M{suffix}", moment)
}

fn WallClock.parse(self, typed: Str, not_before: Moment, lean: Lean) -> Moment? {
  match typed.words().list() {
    [clock] => @first_at(try parse_clock(clock), not_before, lean)
    [date, clock] => @moment_of(try time.Date.parse(date), try parse_clock(clock), lean)
    else => none
  }
}

fn WallClock.first_at(self, clock: time.TimeOfDay, not_before: Moment, lean: Lean) -> Moment? {
  start = @zone.to_local(not_before)
  var date = start.date

  // A time that the clocks have jumped over is gone for today, though its later reading isn't.
  if clock < start.time and @zone.to_moment(LocalTime { date, time: clock }) is :skipped(_, _) {
    date = try date.plus_days(1)
  }

  loop {
    moment = try @moment_of(date, clock, lean)
    if moment >= not_before { return moment }
    date = try date.plus_days(1)
  }
}

// Returns none for a moment outside the years 0 to 9999 in UTC, which couldn't be written down.
fn WallClock.moment_of(self, date: time.Date, clock: time.TimeOfDay, lean: Lean) -> Moment? {
  moment = match @zone.to_moment(LocalTime { date, time: clock }) {
    :unique(only) => only
    :ambiguous(earlier, later) | :skipped(earlier, later) => match lean {
      :earlier => earlier
      :later => later
    }
  }

  if time.min_millis <= moment.ms() <= time.max_millis { moment } else { none }
}

// The hour needs both digits, since someone who types 6:00 may mean the evening.
fn parse_clock(typed: Str) -> time.TimeOfDay? {
  if typed.size == "HH:MM".size { time.TimeOfDay.parse(typed) } else { none }
}
