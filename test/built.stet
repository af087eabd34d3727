// Starts and calls the built server, for the scripts beside this file. Each of those runs in an
// empty folder, with the program's path in PROGRAM, a free port in PORT, and its address in URL.
import exec
import json { Json }
import settings
import web

data Joined is Json { token: Text }
pub data NewRun is Json { id: Text }

// Waits until the server says that it's ready.
pub fn start(variables: List<exec.EnvVar> = [], shows_log: Bool = true) -> exec.Child {
  program = settings.program("PROGRAM") else panic("PROGRAM isn't set")
  options = exec.Start {
    output: :pipe,
    error: if shows_log { :inherit } else { :discard },
    settings: variables,
    overrides: exec.any_environment(),
  }

  :started(server) = exec.start(program, options) else panic("the server didn't start")
  if Exec.stream(server, :output)?.next() is none { panic("the server didn't start") }
  server
}

pub fn join(url: Url, name: Str) -> web.Client {
  var api = web.Client { site: web.site(url) }
  login = json.object().put("name", name).put("password", "a long password").finish()
  api.auth = web.bearer_from_secret(api.post_json<Joined>("/join", login).token, url)
  api
}

pub fn status_of(api: web.Client, method: Literal, path: Url, body: Str) -> Int {
  :response(response) =
    api.send(path, web.Request { method, body: :json(body) }) else panic("the server didn't answer")
  response.status
}

pub fn assign(planner: web.Client, run: Str, vehicle: Str, name: Str) {
  body = json.object().put("name", name).finish()
  check("naming a driver", status_of(planner, "PUT", "/runs/{run}/drivers/{vehicle}", body), 204)
}

pub fn check(what: Str, status: Int, expected: Int) {
  if status != expected {
    Log.line("{what} got {status}, and not {expected}")
    panic("the wrong status")
  }
}
