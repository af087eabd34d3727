import ./samples { curfew, london, moment }

fn opening(hours: Hours, now: Str, trip: Trip) -> Moment? {
  first_gap(hours.periods(moment(now)), moment(now), trip)
}

// 2027-03-01 is a Monday, when London is on UTC.
test "a trip may end just as a curfew begins, or begin just as it ends" {
  hours = london([curfew([:mon], "07:00", "09:30")])
  expect opening(hours, "2027-03-01T06:00:00Z", 60m) == moment("2027-03-01T06:00:00Z")
  expect opening(hours, "2027-03-01T06:00:01Z", 60m) == moment("2027-03-01T09:30:00Z")
  expect opening(hours, "2027-03-01T09:30:00Z", 60m) == moment("2027-03-01T09:30:00Z")
  expect opening(hours, "2027-03-02T08:00:00Z", 60m) == moment("2027-03-02T08:00:00Z")
}

test "a trip can't span a curfew, or use a gap that's too short" {
  hours = london([curfew([:mon], "08:00", "09:00"), curfew([:mon], "07:00", "07:05")])
  expect opening(hours, "2027-03-01T06:50:00Z", 55m) == moment("2027-03-01T07:05:00Z")
  expect opening(hours, "2027-03-01T06:50:00Z", 56m) == moment("2027-03-01T09:00:00Z")
}

test "a curfew can run overnight into the next week, or last a whole day" {
  night = london([curfew([:sun], "22:00", "06:00")])
  expect opening(night, "2027-03-01T01:00:00Z", 10m) == moment("2027-03-01T06:00:00Z")

  weekend = london([curfew([:sat, :sun], "00:00", "00:00")])
  expect opening(weekend, "2027-03-05T23:55:00Z", 10m) == moment("2027-03-08T00:00:00Z")
  expect opening(london([curfew(Weekday.all, "00:00", "00:00")]), "2027-03-01T01:00:00Z", 1m)
    is none
}

test "a curfew follows the local clocks, and covers both passes of a repeated hour" {
  rush = london([curfew([:mon], "07:00", "09:30")])
  expect opening(rush, "2027-06-07T06:00:00Z", 10m) == moment("2027-06-07T08:30:00Z")

  repeated = london([curfew([:sun], "01:00", "01:30")])
  expect opening(repeated, "2027-10-31T00:00:00Z", 10m) == moment("2027-10-31T01:30:00Z")
}

test "a closure counts however long ago it began" {
  closure = Period { from: moment("2020-01-01T00:00:00Z"), until: moment("2027-03-02T12:00:00Z") }
  hours = Hours { time_zone: "UTC", closures: [closure] }
  expect opening(hours, "2027-03-01T00:00:00Z", 10m) == closure.until
  expect opening(hours, "2027-01-01T00:00:00Z", 10m) is none
}

test "no opening is given for a trip that would end beyond the weekly periods" {
  var hours = london([curfew([:fri], "07:00", "09:00")])
  now = "2027-03-01T00:00:00Z"
  expect opening(hours, now, 24h * 5) == moment("2027-03-05T09:00:00Z")
  hours.closures = [Period { from: moment(now), until: moment("2027-03-14T12:00:00Z") }]
  expect opening(hours, now, 24h * 5) is none
}

// What someone would say who looked at the local clock and the planner's list.
fn is_forbidden(hours: Hours, local: Zone, at: Moment) -> Bool {
  wall = local.to_local(at)
  today = Weekday.all[wall.date.weekday() - 1]
  yesterday = Weekday.all[(wall.date.weekday() + 5) % 7]
  hours.weekly.any(rule => {
    if rule.from < rule.until {
      return rule.days.has(today) and rule.from <= wall.time < rule.until
    }

    (rule.days.has(today) and wall.time >= rule.from)
      or (rule.days.has(yesterday) and wall.time < rule.until)
  })
}

type HalfHours = Int where 0 <= it < 48
type Rules = List<(Weekdays, HalfHours, HalfHours)> where it.size <= 4

// It starts a few days before the clocks change, either way, in one of the zones.
test "weekly periods agree with the local clock" (rules: Rules, wait: u8) {
  time_zone = each("Europe/London", "America/Santiago", "Australia/Lord_Howe", "Pacific/Kiritimati")
  now = moment(each("2027-03-24T00:00:00Z", "2027-08-30T00:00:00Z", "2027-10-25T00:00:00Z"))
    + 30m * Int(wait)
  weekly = rules.map(((days, from, until)) => Curfew {
    days,
    from: TimeOfDay.from_ms_since_midnight(from * 1_800_000),
    until: TimeOfDay.from_ms_since_midnight(until * 1_800_000),
  })

  hours = Hours { time_zone, weekly }
  local = tzdata.load(time_zone) else panic("the zone exists")
  periods = hours.periods(now)
  for step in 0..=48 * 16 {
    at = now + 30m * step
    is_covered = periods.any(period => period.from <= at < period.until)
    if is_forbidden(hours, local, at) {
      expect is_covered
    } else if is_covered {
      expect local.next_change(at - 61m) is some(change) and change <= at + 1h
    }
  }
}

// This is what `keeps_order` assumes, and that the local date keeps pace with the time.
fn check_clocks(local: Zone, at: Moment) {
  shown = local.to_local(at)
  for minutes in [-90, -60, -30, -15, -1, 0, 1, 15, 30, 60, 90, -40_000_000, 40_000_000] {
    wall = shown.plus(1m * minutes) else panic("it's far from the years 0 and 9999")
    (first, last) = readings(local, wall)
    expect if minutes <= 0 { first <= at } else { at < last }
  }

  for trip in [1h, 48h + 10m] {
    expect -1 <= local.to_local(at + trip).date.day_number() - shown.date.day_number() <= 3
  }
}

test "every zone's clocks keep their order as they change" {
  for name in tzdata.names() {
    local = tzdata.load(name) else panic("the zone exists")
    var change = moment("2027-01-01T00:00:00Z")
    for _ in 0..5 {
      for minutes in [-61, -60, -30, -1, 0, 1, 30, 59, 60] {
        check_clocks(local, change + 1m * minutes)
      }

      change = local.next_change(change) else break
    }
  }
}
