// The drivers' routes.
import error
import json { Json }
import server/http { Request, Response, SignedIn }
import server/verbs { Verbs }
import ./access { Viewer }
import ./order_view { OrderView }
import ./plan { Centimeters, Minutes }
import ./progress { Command, Delay, Note, Report, Status }
import ./runs
import ./state { State, database }

pub fn add_routes(edit router: http.Router<Text>) {
  router.read("GET /runs/:id/order", current_order)
  router.write("POST /runs/:id/reports", report)
  router.write("POST /runs/:id/release", ask_release)
  router.write("POST /runs/:id/delays", report_delay)
}

fn current_order(caller: SignedIn<Text>, request: Request, id: Str) -> OrderView {
  claim if succeeds {
    last Clock.now returned now and any order_for(_, asker, run, at) returned order {
      asker.id == caller.id and run == id and at == now and order == result
    }
  }

  now = Clock.now()
  database.read(request, state => order_for(state, caller, id, now))
}

pub fn order_for(state: State, caller: SignedIn<Text>, id: Str, now: Moment) -> OrderView {
  // It's the order of the vehicle that the caller drives, from this run's saved plan and progress.
  claim if succeeds {
    state.crews.row(id) is some(crew)
      and state.saved_plan(id) is some(plan)
      and state.saved_progress(id) is some(progress)
      and any driver in crew.drivers {
        driver.member == caller.id and result == order_view.of(plan, progress, driver.vehicle, now)
      }
  }

  viewer = access.viewer_for(state, caller, id)
  order_view.of(viewer.plan(state), viewer.progress(state), viewer.own_vehicle(), now)
}

spec fn is_current_order(order: OrderView, caller: SignedIn<Text>, id: Str) -> Bool {
  any current_order(asker, _, run) returned current {
    asker.id == caller.id and run == id and current == order
  }
}

data NewReport is Json { point: Size, status: Status, headroom_cm: Centimeters? }

fn report(caller: SignedIn<Text>, request: Request, id: Str, new: NewReport) -> OrderView {
  claim if succeeds { is_current_order(result, caller, id) }
  claim before runs.apply(_, viewer, command, _) {
    viewer.run() == id
      and command is :report(_, made)
      and (made.point, made.status, made.headroom_cm) == (new.point, new.status, new.headroom_cm)
  }

  has_key = request.header("idempotency-key") is not none
  sent = Report { point: new.point, status: new.status, headroom_cm: new.headroom_cm, has_key }
  send(caller, request, id, viewer => :report(viewer.own_vehicle(), sent))
}

fn ask_release(caller: SignedIn<Text>, request: Request, id: Str) -> OrderView {
  claim if succeeds { is_current_order(result, caller, id) }

  send(caller, request, id, _ => :ask_release)
}

data NewDelay is Json { point: Size, minutes: Minutes, note: Note }

// The planner may report one too.
fn report_delay(caller: SignedIn<Text>, request: Request, id: Str, new: NewDelay) -> Response {
  claim before runs.apply(_, viewer, applied, _) {
    viewer.run() == id
      and applied is :delay(delay, _)
      and (delay.point, delay.minutes) == (new.point, new.minutes)
  }

  command: Command = :delay(Delay { point: new.point, minutes: new.minutes }, new.note)
  database.write(request, caller, (state, tx) => {
    runs.apply(edit state, access.writer_for(state, tx, id), command, edit tx)
    http.empty(204)
  })
}

// The order is read after the write, and not in it. Otherwise a retry with an idempotency key would
// get the stored answer, and might be told to go long after that was safe.
fn send(
  caller: SignedIn<Text>,
  request: Request,
  id: Str,
  command_for: fn(Viewer) -> Command fails error.Error,
) -> OrderView {
  _ = database.write(request, caller, (state, tx) => {
    viewer = access.writer_for(state, tx, id)
    runs.apply(edit state, viewer, command_for(viewer), edit tx)
    http.empty(204)
  })

  current_order(caller, request, id)
}
