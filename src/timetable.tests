import server/scenarios
import ./drives { Drive }
import ./hours { Period }
import ./plan { Minutes, Point }
import ./samples {
  bay, curfew, junction, london, low_bridge, monday_at, passing_place, timed_plan,
  two_legs_with_junctions,
}
import ./scenes { crash_and_restart, set_clock, set_up_run, sign_up, with_server }

test "the truck leaves each bay at once, or else at its next opening" {
  var drive = Drive(two_legs_with_junctions(), "06:00")
  expect drive.timetable()
    == "0 leaves 06:00, 1 06:20, 2 06:30 leaves 09:30 forbidden_hours, 3 10:00, 4 10:15, 5 10:30"

  drive.now = monday_at("05:30")
  expect drive.timetable()
    == "0 leaves 05:30, 1 05:50, 2 06:00 leaves 06:00, 3 06:30, 4 06:45, 5 07:00"

  drive.now = monday_at("06:31")
  expect drive.timetable()
    == "0 leaves 09:30 forbidden_hours, 1 09:50, 2 10:00 leaves 10:00, 3 10:30, 4 10:45, 5 11:00"
}

test "a delay moves the later rows, a hold ends them, and a run that's over has none" {
  var drive = Drive(two_legs_with_junctions(), "05:00")
  expect drive.timetable()
    == "0 leaves 05:00, 1 05:20, 2 05:30 leaves 05:30, 3 06:00, 4 06:15, 5 06:30"
  _ = drive.delay(4, 31)
  expect drive.timetable()
    .ends_with("2 05:30 leaves 09:30 forbidden_hours, 3 10:00, 4 10:46, 5 11:01")
  drive.send(:hold("high winds"))
  expect drive.timetable() == "0 planner"
  drive.send(:cancel("high winds"))
  expect drive.rows().is_empty()
}

test "the planner's hold ends the timetable at the next bay, unless that's the last" {
  var drive = Drive(timed_plan(0, [(bay(), 10), (bay(), 10)]), "05:00")
  drive.pull_out()
  drive.send(:hold("high winds"))
  expect drive.timetable() == "1 05:10 planner"

  drive.send(:lift_hold)
  _ = drive.truck(:reached, 1)
  drive.pull_out()
  drive.send(:hold("high winds"))
  expect drive.timetable() == "2 05:10"
  _ = drive.truck(:reached, 2)
  expect drive.rows().is_empty()
}

test "a bridge that's too low ends the timetable at a bay, or else at the bridge" {
  var drive = Drive(timed_plan(1, [(passing_place(), 5), (low_bridge(), 5), (bay(), 5)]), "05:00")
  _ = drive.escort(0, :reached, 2)

  // so that the next is a correction
  if each(true, false) { _ = drive.measure(0, 2, 540, has_key: true) }
  _ = drive.measure(0, 2, 480, has_key: true)
  expect drive.timetable() == "0 bridge_too_low"

  _ = drive.measure(0, 2, 540, has_key: true)
  drive.pull_out()
  _ = drive.measure(0, 2, 480, has_key: true)
  expect drive.timetable() == "1 05:05, 2 05:10 bridge_too_low"
}

test "the truck's own stretch takes its latest delay, but never ends before now" {
  var drive = Drive(timed_plan(0, [(passing_place(), 20), (bay(), 10)]), "05:00")
  _ = drive.delay(1, 5)
  drive.pull_out()
  drive.now = monday_at("05:16")
  _ = drive.delay(2, 1)
  expect drive.timetable() == "1 05:25, 2 05:36"
  _ = drive.delay(1, 30)
  expect drive.timetable() == "1 05:50, 2 06:01"

  drive.now = monday_at("05:25")
  _ = drive.delay(1, 0)
  expect drive.timetable() == "1 05:25, 2 05:36"

  _ = drive.truck(:reached, 1)
  drive.now = monday_at("05:40")
  expect drive.timetable() == "1, 2 05:51"
  _ = drive.truck(:cleared, 1)
  drive.now = monday_at("05:45")
  expect drive.timetable() == "2 05:51"
}

test "a truck that stayed out of a junction is back on the stretch that leads to it" {
  var drive = Drive(timed_plan(1, [(junction(1), 20), (bay(), 10)]), "05:00")
  drive.pull_out()
  _ = drive.escort(0, :reached, 1)
  _ = drive.truck(:reached, 1)
  _ = drive.delay(1, 15)
  expect drive.timetable() == "1, 2 05:10"
  _ = drive.truck(:stayed_out, 1)
  expect drive.timetable() == "1 05:35, 2 05:45"
}

test "the timetable ends at a bay that the truck wouldn't leave within 14 days" {
  var drive = Drive(timed_plan(0, [(bay(), 10), (bay(), 10)]), "05:00")
  drive.plan.forbidden = london([])
  drive.plan.forbidden.closures = [Period { from: drive.now + 15m, until: drive.now + 14 * 24h }]
  expect drive.timetable() == "0 leaves 05:00, 1 05:10 leaves 05:00 forbidden_hours, 2 05:10"
  drive.plan.forbidden.closures = [
    Period { from: drive.now + 15m, until: drive.now + 14 * 24h + 1s },
  ]
  expect drive.timetable() == "0 leaves 05:00, 1 05:10 forbidden_hours"

  drive = Drive(timed_plan(0, List.filled(20, (bay(), 1_440))), "05:00")
  drive.plan.forbidden = london([])
  expect drive.timetable().ends_with("14 05:00 leaves 05:00, 15 05:00")
}

test "a long leg that begins near the end of the 14 days still has to avoid the weekly hours" {
  legs: List<(Point, Minutes)> = List.filled(13, (bay(), 1_380))
  var drive =
    Drive(timed_plan(0, legs + List.filled(7, (passing_place(), 1)) + [(bay(), 1)]), "05:00")
  drive.plan.forbidden = london([curfew([:sat], "07:00", "07:01")])
  expect drive.rows().size == 22

  // It's at point 13 late on the second Saturday, and now wouldn't be through by the third.
  for point in 14..=20 { _ = drive.delay(point, 1_440) }
  expect drive.rows().size == 14 and drive.timetable().ends_with(" forbidden_hours")
}

test "a planner can try departures while the truck stands in a bay" with scenarios {
  with_server(() => {
    team = set_up_run("ann", two_legs_with_junctions())
    set_clock("05:00")
    (path, now) = ("{team.path}/timetable", team.timetable())
    expect now == "0 leaves 05:00, 1 05:20, 2 05:30 leaves 05:30, 3 06:00, 4 06:15, 5 06:30"

    tried = team.escorts[0].get("{path}?start=2027-03-01T06:00:00Z")
    expect tried.json_at("points.0")
      == `{"point":0,"place":"Bay","leaves":"2027-03-01T06:00:00.000Z"}`
    expect tried.json_at("points.2")
      == `{"point":2,"place":"Bay","arrives":"2027-03-01T06:30:00.000Z",`
        + `"leaves":"2027-03-01T09:30:00.000Z","reason":"forbidden_hours"}`
    expect team.timetable("?start=2027-03-01T05:30:00Z").ends_with("5 07:00")
    expect team.timetable("?start=9996-12-31T23:59:59Z").ends_with("5 01:29")
    expect team.timetable() == now and team.events() == ""

    for bad in ["2027-03-01T04:00:00Z", "06:00", "", "9999-12-31T00:00:00Z"] {
      expect team.timetable("?start={bad}") == "400 bad_start"
    }

    stranger = sign_up("stranger")
    expect stranger.get(path).status() == 404 and stranger.get("{path}?start=x").status() == 404

    team.pull_out(0)
    expect team.timetable("?start=2027-03-01T06:00:00Z") == "409 not_in_bay"
    _ = team.reached(team.truck, 1)
    expect team.timetable("?start=2027-03-01T06:00:00Z") == "409 not_in_bay"
    _ = team.cancel()
    expect team.planner.get(path).json_at("points") == "[]"
  })
}

test "a truck that will reach its bay in forbidden hours is told by how much" with scenarios {
  with_server(() => {
    team = set_up_run("ann", two_legs_with_junctions())
    set_clock("05:00")
    team.pull_out(0)
    set_clock("05:16")
    team.delay(1, 100)
    for _ in 0..2 {
      expect team.timetable()
        .starts_with("1 07:00, 2 07:10 over by 600s leaves 09:30 forbidden_hours, 3 10:00")
      expect team.planner.get(team.path).text_at("leg.due").starts_with("2027-03-01T05:30:00")
      crash_and_restart()
    }

    set_clock("05:25")
    team.delay(1, 0)
    expect team.timetable().starts_with("1 05:25, 2 05:35 leaves 05:35, 3 06:05")

    // It has still overrun once those hours have ended.
    set_clock("10:00")
    expect team.timetable().starts_with("1 10:00, 2 10:10 over by 11400s leaves 10:10, 3 10:40")
  })
}

test "a truck that reaches its bay just as forbidden hours begin hasn't overrun" {
  var drive = Drive(timed_plan(0, [(bay(), 120)]), "05:00")
  drive.pull_out()
  leg = Leg { to: 1, due: monday_at("07:00"), forbidden_from: monday_at("07:00") }
  expect samples.summary(of(drive.plan, drive.progress, drive.now, leg)) == "1 07:00"
}
