import json
import server/scenarios { Reply, anonymous, checkpoint, start }
import ./scenes { order_in, with_server }

with scenarios

const code = "tall-load-2027"

fn login(name: Str) -> json.Writer {
  json.object().put("name", name).put("password", "a long password")
}

fn join_as(name: Str, sent: Str?) -> Reply {
  body = if sent is some(text) { login(name).put("code", text) } else { login(name) }
  anonymous().post("/join", body.finish())
}

fn can_log_in(name: Str) -> Bool {
  anonymous().post("/login", login(name).finish()).status() == 200
}

test "once there's a join code, it takes that to join, but not to log in" {
  with_server(() => {
    expect join_as("ann", none).status() == 200
    start(["JOIN_CODE={code}"])
    expect can_log_in("ann")

    refused = join_as("bob", none)
    expect order_in(refused) == "403 bad_code"
    expect join_as("bob", "tall-load").body == refused.body
    expect join_as("ann", none).body == refused.body
    expect not can_log_in("bob")

    expect not join_as("bob", code).text_at("token").is_empty()
    expect can_log_in("bob") and join_as("ann", code).status() == 409
  })
}

test "the server doesn't start with an empty join code" {
  with_server(() => {
    since = checkpoint()
    start(["JOIN_CODE="])
    expect since.exit_codes() == [0, 2] and since.was_logged("JOIN_CODE")
  })
}

test "without a join code, anyone joins, whatever they send as one" {
  with_server(() => expect join_as("ann", each("", code)).status() == 200)
}
