import ./drives { Drive }
import ./hours { Weekday }
import ./plan { Point }
import ./progress { Report, Status }
import ./samples { bay, curfew, junction, london, low_bridge, moment, passing_place, plan_through }

// Makes a report, and returns what's read out to that driver next.
fn Drive.words_after(edit self, vehicle: Vehicle, status: Status, point: Size) -> Text {
  @send(:report(vehicle, Report { point, status }))
  @words(vehicle)
}

test "the words of each order say what the driver should do" {
  var drive = Drive(plan_through(1, [junction(1), passing_place(), low_bridge()]))
  car: Vehicle = :escort(0)
  expect drive.words(:truck).starts_with("Bay: Stay in the bay")
  expect drive.words(car).starts_with("Junction: Drive to this post")
  drive.send(:ask_release)
  expect drive.words(:truck).starts_with("Bay: You're released")
  expect drive.words_after(:truck, :cleared, 0)
    .starts_with("Junction: Drive up to it, go no further")
  expect drive.words_after(:truck, :reached, 1).starts_with("Junction: Do not enter")
  expect drive.words_after(car, :reached, 1).starts_with("Junction: Hold the junction")
  expect drive.words(:truck).starts_with("Junction: Go ahead")

  _ = drive.truck(:cleared, 1)
  expect drive.words(car).starts_with("Junction: The truck is through")
  expect drive.words_after(car, :cleared, 1).ends_with("Do not overtake.")
  expect drive.words_after(:truck, :reached, 2).starts_with("Wide road: Stand still")
  expect drive.words(car).starts_with("Wide road: Overtake the truck")

  _ = drive.escort(0, :cleared, 2)
  _ = drive.truck(:cleared, 2)
  expect drive.words_after(:truck, :reached, 3).starts_with("Bridge: Stop short of the bridge")
  expect drive.words_after(car, :reached, 3).starts_with("Bridge: Measure the headroom")
  _ = drive.measure(0, 3, 480)
  expect drive.words(:truck).starts_with("Bridge: Stay where you are")
  _ = drive.measure(0, 3, 481)
  expect drive.words(car).ends_with("Stay in front of the truck.")

  _ = drive.truck(:cleared, 3)
  expect drive.words_after(:truck, :reached, 4) == "The truck has arrived."
}

test "an escort is told to let the traffic run until it's time to stop it" {
  var drive = Drive(Plan { ..plan_through(1, [junction(1)]), close_minutes: 10 })
  expect drive.words_after(:escort(0), :reached, 1)
    == "Junction: Wait here, and let the traffic run."
  drive.pull_out()
  expect drive.words(:escort(0)).starts_with("Junction: Stop the traffic")
}

test "a truck that's held in a bay is told to stay, and a canceled run to stop" {
  var drive = Drive(plan_through(1, []))
  reason: Hold = each(:forbidden_hours, :planner)
  expect hold_words(drive.plan, drive.progress, reason).starts_with("Stay in the bay")

  drive.send(:cancel("high winds"))
  expect drive.words(each(:truck, :escort(0))).starts_with("The run is canceled. Stop safely")
}

type Hour = Int where 0 <= it < 24
type FewHours = Int where 1 <= it <= 4

// The hours that each leg takes, and that the driver rests before it.
type Legs = List<(FewHours, u8)> where 1 <= it.size <= 3

test "a driver who takes a while to ask and to report gets through any plan that's accepted" (
  opens: Hour,
  open_for: FewHours,
  legs: Legs,
) {
  (from, until) = ("{((opens + open_for) % 24).zero_pad(2)}:00", "{opens.zero_pad(2)}:00")
  var plan = Plan { ..plan_through(0, []), forbidden: london([curfew(Weekday.all, from, until)]) }
  plan.route = [plan.route[0]] + legs.map(((length, _)) => Point { ..bay(), minutes: length * 60 })

  now = moment(each("2027-03-01T09:00:00Z", "2027-03-25T09:00:00Z", "2027-10-28T09:00:00Z"))
  if legs.any(((length, _)) => length >= open_for) {
    expect plan.validate(now) fails :leg_never_fits(_)
    return
  }

  plan.validate(now)
  var drive = Drive { ..Drive(plan), now }
  for point, (length, rest) in legs {
    drive.now += 1h * Int(rest) + 1s
    view = of(plan, drive.progress, :truck, drive.now)
    if view.order == "hold" {
      opening = view.next_opening else panic("it's held for good")
      drive.now = opening + 30s
      _ = drive.ask()
      drive.now += 30s
    } else {
      _ = drive.ask()
    }

    _ = drive.truck(:cleared, point)
    drive.now += 1h * length
    _ = drive.truck(:reached, point + 1)
  }

  expect drive.progress.has_arrived(plan)
}
