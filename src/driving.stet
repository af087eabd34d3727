// The drivers' routes.
import error
import json { Json }
import server/http { Request, Response, SignedIn }
import server/verbs { Verbs }
import ./access { Viewer }
import ./order_view { OrderView }
import ./plan { Centimeters, Minutes }
import ./progress { Command, Delay, Note, Report, Status }
import ./runs
import ./state { database }

pub fn add_routes(edit router: http.Router<Text>) {
  router.read("GET /runs/:id/order", current_order)
  router.write("POST /runs/:id/reports", report)
  router.write("POST /runs/:id/release", ask_release)
  router.write("POST /runs/:id/delays", report_delay)
}

fn current_order(caller: SignedIn<Text>, request: Request, id: Str) -> OrderView {
  now = Clock.now()
  database.read(request, state => {
    viewer = access.viewer_for(state, caller, id)
    order_view.of(viewer.plan(state), viewer.progress(state), viewer.own_vehicle(), now)
  })
}

data NewReport is Json { point: Size, status: Status, headroom_cm: Centimeters? }

fn report(caller: SignedIn<Text>, request: Request, id: Str, new: NewReport) -> OrderView {
  sent = Report { point: new.point, status: new.status, headroom_cm: new.headroom_cm }
  send(caller, request, id, viewer => :report(viewer.own_vehicle(), sent))
}

fn ask_release(caller: SignedIn<Text>, request: Request, id: Str) -> OrderView {
  send(caller, request, id, viewer => {
    viewer.require_truck()
    :ask_release
  })
}

data NewDelay is Json { point: Size, minutes: Minutes, note: Note }

// The planner may report one too.
fn report_delay(caller: SignedIn<Text>, request: Request, id: Str, new: NewDelay) -> Response {
  command: Command = :delay(Delay { point: new.point, minutes: new.minutes }, new.note)
  database.write(request, caller, (state, tx) => {
    runs.apply(edit state, access.writer_for(state, tx, id), command, tx.now)
    http.empty(204)
  })
}

// The order is read after the write, and not in it. Otherwise a retry with an idempotency key would
// get the stored answer, and might be told to go long after that was safe.
fn send(
  caller: SignedIn<Text>,
  request: Request,
  id: Str,
  command_for: fn(Viewer) -> Command fails error.Error,
) -> OrderView {
  _ = database.write(request, caller, (state, tx) => {
    viewer = access.writer_for(state, tx, id)
    runs.apply(edit state, viewer, command_for(viewer), tx.now)
    http.empty(204)
  })

  current_order(caller, request, id)
}
