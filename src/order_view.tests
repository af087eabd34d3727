import ./hours { Weekday }
import ./plan { Point }
import ./progress { Command, Report, Status }
import ./samples {
  bay, curfew, junction, london, low_bridge, moment, monday, passing_place, plan_through,
}

type Radio { plan: Plan, progress: Progress }

fn Radio.new(plan: Plan) -> Radio { Radio { plan, progress: Progress(plan) } }
fn Radio.send(edit self, command: Command) { @progress.apply(@plan, command, monday()) }
fn Radio.words(self, vehicle: Vehicle) -> Text { of(@plan, @progress, vehicle, monday()).text }

// Makes a report, and returns what's read out to that driver next.
fn Radio.report(edit self, vehicle: Vehicle, status: Status, point: Size) -> Text {
  @send(:report(vehicle, Report { point, status }))
  @words(vehicle)
}

test "the words of each order say what the driver should do" {
  var radio = Radio(plan_through(1, [junction(1), passing_place(), low_bridge()]))
  car: Vehicle = :escort(0)
  expect radio.words(:truck).starts_with("Bay: Stay in the bay")
  expect radio.words(car).starts_with("Junction: Drive to this post")
  radio.send(:ask_release)
  expect radio.words(:truck).starts_with("Bay: You're released")
  expect radio.report(:truck, :cleared, 0).starts_with("Junction: Drive up to it, go no further")
  expect radio.report(:truck, :reached, 1).starts_with("Junction: Do not enter")
  expect radio.report(car, :reached, 1).starts_with("Junction: Hold the junction")
  expect radio.words(:truck).starts_with("Junction: Go ahead")

  _ = radio.report(:truck, :cleared, 1)
  expect radio.words(car).starts_with("Junction: The truck is through")
  expect radio.report(car, :cleared, 1).ends_with("Do not overtake.")
  expect radio.report(:truck, :reached, 2).starts_with("Wide road: Stand still")
  expect radio.words(car).starts_with("Wide road: Overtake the truck")

  _ = radio.report(car, :cleared, 2)
  _ = radio.report(:truck, :cleared, 2)
  expect radio.report(:truck, :reached, 3).starts_with("Bridge: Stop short of the bridge")
  expect radio.report(car, :reached, 3).starts_with("Bridge: Measure the headroom")
  radio.send(:report(car, Report { point: 3, status: :cleared, headroom_cm: 480 }))
  expect radio.words(:truck).starts_with("Bridge: Stay where you are")
  radio.send(:report(car, Report { point: 3, status: :cleared, headroom_cm: 481 }))
  expect radio.words(car).ends_with("Stay in front of the truck.")

  _ = radio.report(:truck, :cleared, 3)
  expect radio.report(:truck, :reached, 4) == "The truck has arrived."
}

test "an escort is told to let the traffic run until it's time to stop it" {
  var radio = Radio(Plan { ..plan_through(1, [junction(1)]), close_minutes: 10 })
  expect radio.report(:escort(0), :reached, 1) == "Junction: Wait here, and let the traffic run."
  radio.send(:ask_release)
  _ = radio.report(:truck, :cleared, 0)
  expect radio.words(:escort(0)).starts_with("Junction: Stop the traffic")
}

test "a truck that's held in a bay is told to stay, and a canceled run to stop" {
  var radio = Radio(plan_through(1, []))
  reason: Hold = each(:forbidden_hours, :planner)
  expect hold_words(radio.plan, radio.progress, reason).starts_with("Stay in the bay")

  radio.send(:cancel("high winds"))
  expect radio.words(each(:truck, :escort(0))).starts_with("The run is canceled. Stop safely")
}

type Hour = Int where 0 <= it < 24
type FewHours = Int where 1 <= it <= 4

// The hours that each leg takes, and that the driver rests before it.
type Legs = List<(FewHours, u8)> where 1 <= it.size <= 3

test "a driver who takes a while to ask and to report gets through any plan that's accepted" (
  opens: Hour,
  open_for: FewHours,
  legs: Legs,
) {
  (from, until) = ("{((opens + open_for) % 24).zero_pad(2)}:00", "{opens.zero_pad(2)}:00")
  var plan = Plan { ..plan_through(0, []), forbidden: london([curfew(Weekday.all, from, until)]) }
  plan.route = [plan.route[0]] + legs.map(((length, _)) => Point { ..bay(), minutes: length * 60 })

  var now = moment(each("2027-03-01T09:00:00Z", "2027-03-25T09:00:00Z", "2027-10-28T09:00:00Z"))
  if legs.any(((length, _)) => length >= open_for) {
    expect plan.validate(now) fails :leg_never_fits(_)
    return
  }

  plan.validate(now)
  var progress = Progress(plan)
  for point, (length, rest) in legs {
    now += 1h * Int(rest) + 1s
    if of(plan, progress, :truck, now).order == "hold" {
      opening = of(plan, progress, :truck, now).next_opening else panic("it's held for good")
      now = opening + 30s
      progress.apply(plan, :ask_release, now)
      now += 30s
    } else {
      progress.apply(plan, :ask_release, now)
    }

    progress.apply(plan, :report(:truck, Report { point, status: :cleared }), now)
    now += 1h * length
    progress.apply(plan, :report(:truck, Report { point: point + 1, status: :reached }), now)
  }

  expect progress.has_arrived(plan)
}
