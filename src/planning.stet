// The planner's routes.
import error
import json { Json }
import server/http { Created, Reply, Request, Response, SignedIn }
import server/private_rows { Private }
import server/verbs { Verbs }
import ./plan { Flaw, Plan, max_points }
import ./state { database }

pub fn add_routes(edit router: http.Router<Text>) {
  // allow(mass-assignment): a Plan is exactly what the planner enters
  router.with(http.Options { max_body: 1 << 20 }, group => group.write("POST /runs", create))
}

data NewRun is Json { id: Text }

fn create(caller: SignedIn<Text>, request: Request, plan: Plan) -> Response {
  plan.validate() catch flaw { fail bad_plan(flaw) }
  database.write(request, caller, (state, tx) => {
    id = tx.new_id()
    state.plans.insert(id, Private(id, plan))
    Created(NewRun { id }).respond()
  })
}

fn bad_plan(flaw: Flaw) -> error.Error {
  reason: error.Sentence = match flaw {
    :route_size => "a route has 2 to {max_points} points"
    :end_is_not_bay(at) => "point {at} is an end of the route, so it has to be a bay"
    :wrong_minutes(at) => "point {at}: minutes is 0 for the first point, and at least 1 for others"
    :wrong_escorts(at) => "point {at}: a junction needs escorts, and no other point takes them"
    :only_bays_are_marked(at) => "point {at}: only a bay can be marked as passing"
    :leg_too_long(at) => "the leg from point {at} takes more than a day"
  }

  error.bad_request(reason, code: "bad_plan")
}
