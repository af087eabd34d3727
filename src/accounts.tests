import json
import server/rules
import server/saved_state
import server/scenarios {
  Reply, anonymous, as_user, checkpoint, count_files_containing, start, stored_rows,
}
import ./main
import ./samples { plan_through }
import ./scenes { assign, crash_and_restart, order_in, set_up_run, with_server }

with scenarios

const code = "tall-load-2027"

fn with_code(scene: fn()) {
  scenarios.run(main.main, settings: ["JOIN_CODE={code}"], scene)
}

fn login(name: Str) -> json.Writer {
  json.object().put("name", name).put("password", "a long password")
}

fn join_as(name: Str, sent: Str?) -> Reply {
  body = if sent is some(text) { login(name).put("code", text) } else { login(name) }
  anonymous().post("/join", body.finish())
}

fn can_log_in(name: Str) -> Bool {
  anonymous().post("/login", login(name).finish()).status() == 200
}

test "once there's a join code, it takes that to join, but not to log in" {
  with_server(() => {
    expect join_as("ann", none).status() == 200
    start(["JOIN_CODE={code}"])
    expect can_log_in("ann")

    refused = join_as("bob", none)
    expect order_in(refused) == "403 bad_code"
    expect join_as("bob", "tall-load").body == refused.body
    expect join_as("ann", none).body == refused.body
    expect not can_log_in("bob")

    expect not join_as("bob", code).text_at("token").is_empty()
    expect can_log_in("bob") and join_as("ann", code).status() == 409
  })
}

test "logging out ends just that login, even after a restart" {
  with_server(() => {
    team = set_up_run("ann", plan_through(0, []))
    first = as_user("bob").with_login(join_as("bob", none))
    _ = assign(team.planner, team.path, "truck", "bob")
    second = as_user("bob").with_login(anonymous().post("/login", login("bob").finish()))
    expect second.post("/logout", "").status() == 204

    crash_and_restart()
    expect team.poll(second).status() == 401
    expect team.poll(first).status() == 200
  })
}

// What a stranger might send as the code
type Guess = text(Text) | start_of_code(u8) | code_and(Char) | code_in_capitals | json(json.Sample)

fn Guess.to_json(self) -> Text {
  match self {
    :text(text) => json.quote(text)
    :start_of_code(size) => json.quote(code.first_bytes(size % code.size))
    :code_and(more) => json.quote("{code}{more}")
    :code_in_capitals => json.quote(code.upper_ascii())
    :json(sample) => json.encode(sample.tree())
  }
}

test "whatever else is sent gets the same refusal, and saves nothing" (
  guess: Guess,
  password: Text,
) {
  with_code(() => {
    expect join_as("ann", code).status() == 200
    (refused, rows) = (join_as("bob", none), stored_rows())
    expect order_in(refused) == "403 bad_code"
    if guess.to_json() == json.quote(code) { return }

    for name in ["ann", "bob", ""] {
      body = `{"name":`
        + json.quote(name)
        + `,"password":`
        + json.quote(password)
        + `,"code":`
        + guess.to_json()
        + `}`
      reply = anonymous().post("/join", body)
      expect reply.status() == 403 and reply.body == refused.body
    }

    expect stored_rows() == rows
  })
}

test "the code counts in a form too, but not in a query or a body that can't be read" {
  with_code(() => {
    form = "name=ann&password=a+long+password"
    expect order_in(anonymous().post("/join?code={code}", form, :form)) == "403 bad_code"
    for body in ["", "[]", "\{", code] {
      expect order_in(anonymous().post("/join", body)) == "403 bad_code"
    }

    expect anonymous().post("/join", "{form}&code={code}", :form).status() == 200
  })
}

test "the code is in no reply, log or file" {
  with_server(() => {
    since = checkpoint()
    start(["JOIN_CODE={code}"])
    replies = [
      join_as("ann", code),
      join_as("ann", code),
      join_as("", code),
      join_as("bob", "{code}!"),
      anonymous().post("/join?code={code}", login("bob").finish()),
    ]

    expect not replies.any(reply => reply.contains(code))
    expect since.places_reached(code) == [] and count_files_containing(code) == 0
  })
}

test "without a join code, anyone joins, whatever they send as one" {
  with_server(() => expect join_as("ann", each("", code)).status() == 200)
}

test "a name that looks like an email address is refused, once the join code is right" {
  with_code(() => {
    rows = stored_rows()
    for name in ["bob@example.com", "bob@haulage", "Bob @ Depot"] {
      expect order_in(join_as(name, "tall-load")) == "403 bad_code"
      refusal = join_as(name, code)
      expect refusal.status() == 400 and refusal.text_at("error") == "bad_name"
      expect refusal.contains("email address")
    }

    expect stored_rows() == rows
  })
}

test "a name that can't be read is refused as a bad name" {
  with_server(() => {
    expect order_in(join_as("a\0b", none)) == "400 bad_name"
    expect order_in(anonymous().post("/join", each("[", "\{}", `{"name":5}`))) == "400 bad_name"
  })
}

test "other names can join, and be named as drivers" {
  with_server(() => {
    team = set_up_run("ann", plan_through(0, []))
    for name in ["@bob", "bob.smith", "O'Neil", "José", "@bob@home"] {
      expect join_as(name, none).status() == 200
      expect assign(team.planner, team.path, "truck", name).status() == 204
    }
  })
}

type NamePart = at_sign | dot | space | word | other(Char)
type NameParts = List<NamePart> where it.size <= 5

test "whoever can join can be named as a driver" (parts: NameParts) {
  name = parts
    .map(part => match part {
      :at_sign => "@"
      :dot => "."
      :space => " "
      :word => "bob"
      :other(char) => "{char}"
    })
    .join("")

  with_server(() => {
    team = set_up_run("planner", plan_through(0, []))
    joined = join_as(name, none)
    if joined.status() == 200 {
      expect assign(team.planner, team.path, "truck", name).status() == 204
    } else {
      expect order_in(joined) == "400 bad_name" and not can_log_in(name)
    }
  })
}

fn add_old_account() {
  with saved_state.Store = database.open() {
    password = members.hash_password("a long password", database)
    database.change(rules.no_caller(), (_, tx) => {
      _ = members.add_account(edit tx, "bob@example.com", password, database)
    })

    database.close()
  }
}

// The server, on data that has an account from before such names were refused.
fn main_with_old_account() -> u8 {
  add_old_account() catch _ { return 1 }
  main.main()
}

test "an account that was made with an email address can still log in and plan" {
  scenarios.run(main_with_old_account, () => {
    bob = as_user("bob").with_login(anonymous().post("/login", login("bob@example.com").finish()))
    expect bob.post("/runs", json.encode(plan_through(0, []))).status() == 201
    expect order_in(join_as("bob@example.com", none)) == "400 bad_name"
  })
}
