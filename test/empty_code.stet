// The built server doesn't start with an empty join code. A scene can't try that, since it unsets a
// variable that's given no value.
import exec
import settings

fn main() {
  program = settings.program("PROGRAM") else panic("PROGRAM isn't set")
  options = exec.Start {
    settings: [exec.EnvVar { name: "JOIN_CODE", value: "" }],
    overrides: exec.any_environment(),
  }

  ended = exec.run(program, options, timeout: 30s)
  if ended.code() != 2 or not ended.error.contains("JOIN_CODE: can't be empty") {
    panic("the server didn't refuse the empty code")
  }
}
