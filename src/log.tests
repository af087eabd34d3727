import server/scenarios { move_clock }
import ./hours { Hours, Period, Weekday }
import ./progress { Delay, Report }
import ./samples {
  bay, curfew, junction, london, low_bridge, marked_bridge, moment, monday, monday_at,
  one_marked_bridge, passing_place, plan_through, timed_plan,
}
import ./scenes { Team, crash_and_restart, order_in, set_clock, set_up_run, with_server }

with scenarios

test "the log has each report, and how long the truck was held at a junction" {
  with_server(() => {
    team = set_up_run("ann", plan_through(1, [junction(1)]))
    team.pull_out(0)
    _ = team.reached(team.escorts[0], 1)
    _ = team.cleared(team.escorts[0], 1)
    _ = team.reached(team.truck, 1)
    move_clock(4m)
    _ = team.reached(team.escorts[0], 1)
    _ = team.cleared(team.truck, 1)
    _ = team.reached(team.truck, 2)

    expect team.events()
      == "released 0, cleared 0, reached 1, left_post 1, reached 1, held 1, "
        + "reached 1, hold_ended 1, cleared 1, reached 2"

    ended = team.planner.get("{team.path}/log?event=hold_ended")
    expect ended.int_at("entries.size") == 1 and ended.int_at("entries.0.seconds") == 240
    expect ended.text_at("entries.0.reason") == "escorts_not_posted"
    expect ended.text_at("entries.0.by") == "ann-escort-1"
  })
}

test "a hold in the first bay is logged once, from the first request to leave" {
  with_server(() => {
    forbidden = london([curfew([:mon], "08:00", "11:00")])
    team = set_up_run("ann", Plan { ..plan_through(1, [junction(1)]), forbidden })
    _ = team.reached(team.escorts[0], 1)
    for _ in 0..2 {
      move_clock(30m)
      _ = team.ask_release()
    }

    move_clock(1h)
    _ = team.ask_release()
    expect team.events() == "reached 1, held 0, released 0, hold_ended 0"
    expect team.truck.get("{team.path}/log").int_at("entries.3.seconds") == 90 * 60
  })
}

test "a hold in a bay is logged though the driver only waits, as they were told to" {
  with_server(() => {
    forbidden = london([curfew([:mon], "09:15", "11:00")])
    team = set_up_run("ann", Plan { ..plan_through(0, [bay()]), forbidden })
    team.pull_out(0)
    move_clock(10m)
    expect team.reached(team.truck, 1) == "hold 1 forbidden_hours"

    move_clock(2h)
    expect team.order(team.truck) == "ask_release 1"
    team.pull_out(1)
    expect team.events().ends_with("held 1, released 1, hold_ended 1, cleared 1")
  })
}

test "a hold for forbidden hours ends with them, however long the driver then rests" {
  with_server(() => {
    forbidden = london([curfew([:mon], "08:00", "10:00")])
    team = set_up_run("ann", Plan { ..plan_through(0, []), forbidden })
    _ = team.ask_release()
    move_clock(9h)
    _ = team.ask_release()
    expect team.planner.get("{team.path}/log?event=hold_ended").int_at("entries.0.seconds") == 3_600
  })
}

test "a hold that overrides a release is logged" {
  with_server(() => {
    team = set_up_run("ann", plan_through(1, [low_bridge()]))
    _ = team.ask_release()
    _ = team.reached(team.escorts[0], 1)
    _ = team.measured(team.escorts[0], 1, 470)
    expect team.cleared(team.truck, 0) == "409 truck_is_held"
    expect team.events() == "released 0, reached 1, measured 1, held 0"
  })
}

test "a late truck is guided on to its bay, and the log says how late it was" {
  with_server(() => {
    forbidden = london([curfew([:mon], "09:30", "11:00")])
    team = set_up_run("ann", Plan { ..plan_through(0, []), forbidden })
    team.pull_out(0)
    expect team.planner.get(team.path).is_time_near("leg.due", 10m)

    move_clock(45m)
    expect team.reached(team.truck, 1) == "stand_down"
    expect team.events() == "released 0, cleared 0, reached 1, late 1, overran 1"

    page = team.planner.get("{team.path}/log?limit=4")
    rest = team.planner.get("{team.path}/log?from={page.text_at("next")}")
    expect page.int_at("entries.3.seconds") == 35 * 60
    expect rest.int_at("entries.0.seconds") / 60 == 15
  })
}

test "a reported delay is logged, and can hold the truck" {
  with_server(() => {
    forbidden = london([curfew([:mon], "09:30", "11:00")])
    team = set_up_run("ann", Plan { ..plan_through(1, []), forbidden })
    delay = `{"point":1,"minutes":25,"note":"roadworks"}`
    expect team.escorts[0].post("{team.path}/delays", delay).status() == 204
    _ = team.ask_release()
    expect team.events() == "delay 1, held 0"
    expect team.planner.get("{team.path}/log").text_at("entries.0.note") == "roadworks"
  })
}

test "lifting no hold isn't logged, and a delay that's behind the truck is only logged" {
  with_server(() => {
    team = set_up_run("ann", timed_plan(0, [(passing_place(), 10), (bay(), 10)]))
    set_clock("05:00")
    team.lift_hold()
    expect team.events() == ""

    team.pull_out(0)
    set_clock("05:10")
    _ = team.reached(team.truck, 1)
    _ = team.cleared(team.truck, 1)
    team.delay(1, 30)
    expect team.planner.get("{team.path}/log?event=delay").int_at("entries.0.seconds") == 1_800
    expect team.timetable() == "2 05:20"
  })
}

// The log's holds in short, as in "forbidden_hours 5400, planner" if the last hasn't ended.
fn Team.holds(self) -> Text {
  log = @planner.get("{@path}/log?event=held&event=hold_ended&limit=200")
  var holds = List<Text>()
  for i in 0..log.int_at("entries.size") {
    reason = log.text_at("entries.{i}.reason")
    expect log.text_at("entries.{i}.event") == if i % 2 == 0 { "held" } else { "hold_ended" }
    if i % 2 == 0 {
      holds.push(reason)
    } else {
      expect holds[i / 2] == reason
      holds[i / 2] += " {log.int_at("entries.{i}.seconds")}"
    }
  }

  holds.join(", ")
}

// The truck asks for release, before its marked bridge has been measured.
fn ask_before_marked_bridge(clock: Str) -> Team {
  team = set_up_run("ann", one_marked_bridge())
  set_clock(clock)
  _ = team.ask_release()
  team
}

test "a wait for a marked bridge that follows forbidden hours is logged at the next write" {
  with_server(() => {
    team = ask_before_marked_bridge("08:00")
    (arrives_late, restarts) = each((false, false), (true, false), (false, true))
    if not arrives_late { _ = team.reached(team.escorts[0], 1) }
    set_clock("09:35")
    if restarts { crash_and_restart() }

    expect team.order(team.truck) == "hold 0 bridge_not_checked"
    expect team.holds() == "forbidden_hours"
    set_clock("09:39")
    if arrives_late { _ = team.reached(team.escorts[0], 1) }
    set_clock("09:40")
    _ = team.measured(team.escorts[0], 1, 520)
    expect team.holds() == "forbidden_hours 5400, bridge_not_checked 600"
  })
}

test "forbidden hours in the middle of a wait for a marked bridge are logged as their own hold" {
  with_server(() => {
    team = ask_before_marked_bridge("05:00")
    _ = team.reached(team.escorts[0], 1)
    set_clock("10:00")
    _ = team.measured(team.escorts[0], 1, 520)
    expect team.holds() == "bridge_not_checked 6000, forbidden_hours 10200, bridge_not_checked 1800"

    log = team.planner.get("{team.path}/log")
    for i in 2..8 {
      expect log.text_at("entries.{i}.at")[11..16] == "10:00"
      expect log.text_at("entries.{i}.by") == "ann-escort-1"
    }
  })
}

test "a cancellation catches the log up, and then ends the hold" {
  with_server(() => {
    team = ask_before_marked_bridge("05:00")
    set_clock("08:00")
    _ = team.cancel()
    expect team.events() == "held 0, canceled 0, hold_ended 0, held 0, hold_ended 0"
    expect team.holds() == "bridge_not_checked 6000, forbidden_hours 4800"

    log = team.planner.get("{team.path}/log")
    for i in 1..5 {
      expect log.text_at("entries.{i}.at")[11..16] == "08:00"
      expect log.text_at("entries.{i}.by") == "ann"
    }
  })
}

test "the log follows the truck's reason only until it's first free to go" {
  with_server(() => {
    team = ask_before_marked_bridge("05:00")
    _ = team.reached(team.escorts[0], 1)
    set_clock("08:00")
    _ = team.measured(team.escorts[0], 1, 520)
    set_clock("10:00")
    move_clock(each(0s, 72h))
    _ = team.ask_release()
    expect team.holds() == "bridge_not_checked 6000, forbidden_hours 10200"
  })
}

test "a truck that was free to leave its first bay isn't held again until it asks" {
  with_server(() => {
    team = ask_before_marked_bridge("08:00")
    _ = team.reached(team.escorts[0], 1)
    _ = team.measured(team.escorts[0], 1, 520)
    move_clock(24h)
    team.delay(2, 0)
    expect team.holds() == "forbidden_hours 5400"
    _ = team.ask_release()
    expect team.holds() == "forbidden_hours 5400, forbidden_hours"
  })
}

test "a hold that began with no next_opening ends with its closure" {
  with_server(() => {
    closure = Period { from: monday_at("09:15"), until: moment("2027-03-17T09:00:00Z") }
    forbidden = Hours { time_zone: "UTC", closures: [closure] }
    team = set_up_run("ann", Plan { ..plan_through(0, [bay()]), forbidden })
    team.pull_out(0)
    set_clock("09:10")
    held = team.report(team.truck, "reached", 1)
    expect order_in(held) == "hold 1 forbidden_hours" and not held.contains("next_opening")

    move_clock(18 * 24h - 10m)
    _ = team.ask_release()
    expect team.holds() == "forbidden_hours 1381800"
  })
}

// The leg fits for just 30 seconds from 09:30, and then again from 11:00.
fn ask_before_short_gap() -> Team {
  var plan = one_marked_bridge()
  plan.forbidden.closures = [Period { from: monday_at("09:50:30"), until: monday_at("11:00") }]
  team = set_up_run("ann", plan)
  set_clock("08:00")
  _ = team.ask_release()
  _ = team.reached(team.escorts[0], 1)
  team
}

test "a gap that next_opening skips doesn't end a hold, even if there's a write in it" {
  with_server(() => {
    team = ask_before_short_gap()
    set_clock("09:30:10")
    expect team.order(team.truck) == "hold 0 bridge_not_checked"
    if each(false, true) { team.delay(2, 0) }
    set_clock("11:05")
    _ = team.measured(team.escorts[0], 1, 520)
    expect team.holds() == "forbidden_hours 10800, bridge_not_checked 300"
  })
}

test "a release in such a gap does end the hold" {
  with_server(() => {
    team = ask_before_short_gap()
    set_clock("09:30:10")
    _ = team.measured(team.escorts[0], 1, 520)
    expect team.holds() == "forbidden_hours"
    set_clock("09:30:20")
    team.pull_out(0)
    expect team.holds() == "forbidden_hours 5420"
  })
}

test "a write catches up on 50 changes of reason, and leaves out any more" {
  with_server(() => {
    team = ask_before_marked_bridge("05:00")
    days = each(25, 26)
    move_clock(24h * days)
    if each(true, false) { _ = team.ask_release() } else { team.delay(2, 0) }
    expect team.holds()
      == "bridge_not_checked 6000, "
        + "forbidden_hours 10200, bridge_not_checked 76200, ".repeat(24)
        + "forbidden_hours 10200, bridge_not_checked"
        + if days == 25 { "" } else { " 76200, bridge_not_checked" }
  })
}

test "a leg that's delayed beyond the reach of next_opening is held for just its closure" {
  plan = Plan {
    ..plan_through(0, List.filled(20, passing_place())),
    forbidden: Hours {
      time_zone: "UTC",
      closures: [Period { from: monday(), until: monday() + 1h }],
    },
  }

  var progress = Progress(plan), timing = Timing {}
  for point in 1..=20 {
    progress.apply(plan, :delay(Delay { point, minutes: 1_440 }, "flood"), monday())
  }

  _ = timing.record(plan, progress, :ask_release, progress, monday(), monday())
  expect timing.record(plan, progress, :lift_hold, progress, monday(), monday() + 5h)
    == [Event { event: :hold_ended, point: 0, reason: :forbidden_hours, seconds: 3_600 }]
}

type Step = wait(u8) | ask_release | delay(u8) | hold | lift_hold
type Steps = List<Step> where it.size <= 20

// The truck stays in its bay, and its order is read in the middle of each minute.
test "each hold in the log lasted just as long as the truck was told to wait for it" (
  steps: Steps,
) {
  weekly = [curfew(Weekday.all, "09:00", "10:00"), curfew(Weekday.all, "12:00", "15:00")]
  plan = Plan { ..plan_through(0, []), forbidden: london(weekly) }
  var progress = Progress(plan), timing = Timing {}, told = List<Hold?>(), held_from = 0
  var logged_at = monday()
  for step in [Step.ask_release][..] + steps {
    now = monday() + 1m * told.size
    command: Command = match step {
      :wait(minutes) => {
        for minute in 0..Int(minutes) {
          order = orders.for_truck(plan, progress, now + 1m * minute + 30s)
          told.push(if order is :hold(reason) { some(reason) } else { none })
        }

        continue
      }
      :ask_release => :ask_release
      :delay(minutes) => :delay(Delay { point: 1, minutes }, "roadworks")
      :hold => :hold("high winds")
      :lift_hold => :lift_hold
    }

    after = progress.after(plan, command, now)
    for event in timing.record(plan, progress, command, after, logged_at, now) {
      logged_at = now
      if event.event is :held { held_from = told.size }
      if event.event is :hold_ended {
        minutes = told[held_from..].find_where(reason => reason != event.reason)
          else (told.size - held_from)
        expect event.seconds == minutes * 60
      }
    }

    progress = after
  }
}

// A run whose order is read every hour, with the holds that its log has and should have.
type Watch {
  plan: Plan,
  progress: Progress,
  now: Moment,
  timing: Timing = Timing {},
  logged: List<Event> = [],
  logged_at: Moment = Moment.epoch(),
  expected: List<Event> = [],
  held: (Hold, Moment)? = none,
}

// The truck's order has been what it is now since this time.
fn Watch.look(edit self, since: Moment) {
  reason: Hold? = if orders.for_truck(@plan, @progress, @now) is :hold(why) { why } else { none }
  if @held is some((was, from)) {
    if was == reason { return }
    seconds = (since - from).seconds()
    @expected.push(Event { event: :hold_ended, point: 1, reason: was, seconds })
  }

  @held = reason.map(why => (why, since))
  if reason is not none { @expected.push(Event { event: :held, point: 1, reason }) }
}

fn Watch.send(edit self, command: Command) {
  after = @progress.after(@plan, command, @now) catch _ { return }
  events = @timing.record(@plan, @progress, command, after, @logged_at, @now)
  if not events.is_empty() { @logged_at = @now }
  @logged.append(events.filter(event => event.event is :held | :hold_ended))
  @progress = after
  @look(since: @now)
  expect @logged == @expected
}

// Writes are on the half hour, and the clock only changes an order on the hour.
fn Watch.wait(edit self, hours: Int) {
  for _ in 0..hours {
    @now += 1h
    if @held is not none { @look(since: @now - 30m) }
  }
}

type FewHours = Int where 0 <= it <= 4
type ManyHours = Int where 1 <= it <= 450
type Closures = List<(u8, ManyHours)> where it.size <= 3
type Write = ask_release | delay(FewHours) | hold | lift_hold | measure(is_enough: Bool)
type Writes = List<(ManyHours?, Write)> where it.size <= 8

test "the log has just the holds that the truck is told of, however long nobody writes" (
  has_weekly_hours: Bool,
  closures: Closures,
  writes: Writes,
) {
  var plan = timed_plan(1, [(bay(), 1), (marked_bridge(), 60), (bay(), 60)])
  plan.forbidden = Hours { time_zone: "UTC" }
  if has_weekly_hours {
    plan.forbidden.weekly = [
      curfew([:mon, :tue, :fri], "12:00", "15:00"),
      curfew([:tue, :sun], "18:00", "06:00"),
    ]
  }

  plan.forbidden.closures = closures.map(((after, length)) => {
    from = monday_at("10:00") + 1h * Int(after)
    Period { from, until: from + 1h * length }
  })

  var watch = Watch { plan, progress: Progress(plan), now: monday_at("09:30") }
  watch.send(:ask_release)
  watch.send(:report(:truck, Report { point: 0, status: :cleared }))
  watch.send(:report(:truck, Report { point: 1, status: :reached }))
  watch.send(:report(:escort(0), Report { point: 2, status: :reached }))
  for (hours, write) in writes {
    watch.wait(hours else 0)
    watch.send(match write {
      :ask_release => :ask_release
      :delay(more) => :delay(Delay { point: 3, minutes: 60 * more }, "roadworks")
      :hold => :hold("high winds")
      :lift_hold => :lift_hold
      :measure(is_enough) => :report(:escort(0), Report {
        point: 2,
        status: :cleared,
        headroom_cm: if is_enough { 520 } else { 450 },
        has_key: true,
      })
    })
  }

  watch.wait(30)
  watch.send(:cancel("high winds"))
}
