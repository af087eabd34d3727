import ./samples { bay, curfew, junction, london, moment, monday, passing_place, plan_through }

test "a leg's time is that of its points, up to and including the next bay" {
  plan = plan_through(1, [junction(1), passing_place(), bay()])
  plan.validate(monday())
  expect plan.next_bay(0) == 3 and plan.leg_minutes(0) == 30
  expect plan.next_bay(3) == 4 and plan.leg_minutes(3) == 10
}

test "a route has 2 to 1,000 points" {
  plan_through(0, List.filled(998, bay())).validate(monday())
  expect plan_through(0, List.filled(999, bay())).validate(monday()) fails :route_size

  var plan = plan_through(0, [])
  plan.route.truncate(each(0, 1))
  expect plan.validate(monday()) fails :route_size
}

test "a route begins and ends at a bay" {
  var plan = plan_through(0, [])
  end = each(0, 1)
  plan.route[end].kind = :passing_place
  expect plan.validate(monday()) fails :end_is_not_bay(at) and at == end
}

test "a point's fields have to suit its kind" {
  expect plan_through(1, [junction(0)]).validate(monday()) fails :wrong_escorts(1)
  expect plan_through(1, [Point { ..bay(), escorts: 1 }]).validate(monday()) fails :wrong_escorts(1)
  expect plan_through(1, [Point { ..bay(), minutes: 0 }]).validate(monday()) fails :wrong_minutes(1)

  passing = Point { ..junction(1), passing: true }
  expect plan_through(1, [passing]).validate(monday()) fails :passing_is_not_on_bay(1)
}

test "a leg takes at most a day" {
  plan_through(0, [Point { ..passing_place(), minutes: 1_430 }]).validate(monday())
  long = plan_through(0, [bay(), Point { ..passing_place(), minutes: 1_431 }])
  expect long.validate(monday()) fails :leg_too_long(1)
}

test "the time zone has to exist" {
  plan = Plan { ..plan_through(0, []), forbidden: Hours { time_zone: "London" } }
  expect plan.validate(monday()) fails :unknown_time_zone
}

test "each leg has to fit between the weekly hours" {
  forbidden = london([curfew(hours.Weekday.all, "03:15", "03:00")])
  Plan { ..plan_through(0, [bay()]), forbidden }.validate(monday())

  plan = Plan { ..plan_through(0, [bay(), passing_place()]), forbidden }
  expect plan.validate(monday()) fails :leg_never_fits(1)
}

test "a leg doesn't fit a night that's exactly as long, even if one night is longer" {
  forbidden = london([curfew(hours.Weekday.all, "06:00", "22:00")])
  plan = Plan { ..plan_through(0, [Point { ..bay(), minutes: 8 * 60 }]), forbidden }
  before_clocks_go_back = moment("2027-10-25T09:00:00Z")
  expect plan.validate(each(monday(), before_clocks_go_back)) fails :leg_never_fits(0)
}
