// The planner's routes.
import error
import json { Json }
import server/http { Created, Reply, Request, Response, SignedIn }
import server/jobs
import server/saved_state { Tx }
import server/verbs { Verbs }
import ./access { Viewer }
import ./crew { Crew, Driver, Vehicle }
import ./log { Timing }
import ./orders
import ./plan { Flaw, Plan, max_points }
import ./progress { Command, Note, Progress }
import ./rota { OutOfReach, TooFewEscorts }
import ./runs
import ./state { State, database }

pub fn add_routes(edit router: http.Router<Text>) {
  // allow(mass-assignment): a Plan is exactly what the planner enters
  router.with(http.Options { max_body: 2 << 20 }, group => group.write("POST /runs", create))
  router.write("PUT /runs/:id/drivers/:vehicle", assign_driver)
  router.write("DELETE /runs/:id/drivers/:vehicle", remove_driver)
  router.write("PUT /runs/:id/hold", hold)
  router.write("DELETE /runs/:id/hold", lift_hold)
  router.write("POST /runs/:id/cancel", cancel)
  router.write("DELETE /runs/:id", delete)
  router.background(() => jobs.when_due(database, s => s.trims.times(it => it.due), trim_log))
}

data NewRun is Json { id: Text }

fn create(caller: SignedIn<Text>, request: Request, plan: Plan) -> Response {
  plan.validate(Clock.now()) catch flaw { fail bad_plan(flaw) }
  database.write(request, caller, (state, tx) => {
    id = tx.new_id()
    planner = tx.members.get(tx.user_id) else panic("a signed-in caller is a member")
    state.add_run(id, Crew { planner: tx.user_id, planner_name: planner.name }, plan) catch e {
      reason: error.Sentence = match e {
        TooFewEscorts(short) =>
          "too few escorts can be in front of the truck at point {short.point}"
        OutOfReach(marked) =>
          "the escort for point {marked.bridge} can't measure it before the truck leaves its bay"
      }

      fail error.bad_request(reason, code: "too_few_escorts")
    }

    Created(NewRun { id }).respond()
  })
}

fn bad_plan(flaw: Flaw) -> error.Error {
  reason: error.Sentence = match flaw {
    :route_size => "a route has 2 to {max_points} points"
    :too_many_behind => "escorts_behind can't be more than escorts"
    :end_is_not_bay(at) => "point {at} is an end of the route, so it has to be a bay"
    :wrong_minutes(at) => "point {at}: minutes is 0 for the first point, and at least 1 for others"
    :wrong_escorts(at) => "point {at}: a junction needs escorts, and no other point takes them"
    :passing_is_not_on_bay(at) => "point {at}: only a bay can be marked as passing"
    :check_first_is_not_on_bridge(at) => "point {at}: only a low bridge can be marked check_first"
    :leg_too_long(at) => "the leg from point {at} takes more than a day"
    :unknown_time_zone => "the time zone has to be an IANA name, such as Europe/London"
    :leg_never_fits(at) =>
      "the leg from point {at} never fits the weekly hours with a minute to spare"
  }

  error.bad_request(reason, code: "bad_plan")
}

data NewDriver is Json { name: Text }

fn assign_driver(
  caller: SignedIn<Text>,
  request: Request,
  id: Str,
  vehicle: Str,
  new: NewDriver,
) -> Response {
  database.write(request, caller, (state, tx) => {
    planner = access.planner_for(state, tx, id)
    driven = vehicle_called(planner.plan(state), vehicle)
    member = tx.members.by_name(new.name)
      else fail error.bad_request("nobody has that name", code: "unknown_driver")

    driver = Driver { member: member.id, name: member.name, vehicle: driven }
    set_driver(edit state, planner, driven, driver, edit tx)
    http.empty(204)
  })
}

fn remove_driver(caller: SignedIn<Text>, request: Request, id: Str, vehicle: Str) -> Response {
  database.write(request, caller, (state, tx) => {
    planner = access.planner_for(state, tx, id)
    set_driver(edit state, planner, vehicle_called(planner.plan(state), vehicle), none, edit tx)
    http.empty(204)
  })
}

fn set_driver(edit state: State, planner: Viewer, vehicle: Vehicle, next: Driver?, edit tx: Tx) {
  tx.allow_when_full()  // A truck on the road may be waiting for this driver.
  var changed = copy planner.crew
  changed.vacate(vehicle)
  if next is some(driver) and not changed.assign(driver) {
    fail error.conflict("they drive another of this run's vehicles", code: "already_driving")
  }

  // A confirmation is one person's word. If it outlasted them, they could give another from a
  // second car.
  if vehicle is :escort(number)
      and changed.driver_of(vehicle)?.member != planner.crew.driver_of(vehicle)?.member
      and orders.for_escort(planner.plan(state), planner.progress(state), number, tx.now)
        is :hold_junction(_) {
    runs.apply(edit state, planner, :withdraw_post(number), edit tx)
  }

  state.crews.put(planner.run(), changed)
}

fn vehicle_called(plan: Plan, label: Str) -> Vehicle {
  error.found(crew.vehicles(plan.escorts).first_where(vehicle => vehicle.label() == label))
}

data Why is Json { note: Note }

fn hold(caller: SignedIn<Text>, request: Request, id: Str, why: Why) -> Response {
  send(caller, request, id, :hold(why.note))
}

fn lift_hold(caller: SignedIn<Text>, request: Request, id: Str) -> Response {
  send(caller, request, id, :lift_hold)
}

fn cancel(caller: SignedIn<Text>, request: Request, id: Str, why: Why) -> Response {
  send(caller, request, id, :cancel(why.note))
}

fn send(caller: SignedIn<Text>, request: Request, id: Str, command: Command) -> Response {
  database.write(request, caller, (state, tx) => {
    runs.apply(edit state, access.planner_for(state, tx, id), command, edit tx)
    http.empty(204)
  })
}

fn delete(caller: SignedIn<Text>, request: Request, id: Str) -> Response {
  database.write(request, caller, (state, tx) => {
    planner = access.planner_for(state, tx, id)
    if not planner.progress(state).is_over(planner.plan(state)) {
      fail error.conflict("the run has to arrive or be canceled first", code: "run_is_active")
    }

    tx.allow_when_full()
    state.remove_run(id, tx.now)
    http.empty(204)
  })
}

fn trim_log(edit state: State, edit tx: Tx, run: Str) {
  tx.allow_when_full()
  state.trim_log(run, tx.now)
}
