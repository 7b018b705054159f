// The example that a newcomer tries first.
import server/scenarios
import ../main { with_server }
import ./scanner { ask }

with scenarios

const readme: Str = embed "../../README.md"

test "each request in README.md's example gets the reply that's shown below it" {
  lines = readme.lines().map(line => line.trim())
  expect lines.any(line => line.starts_with("$ ask "))
  with_server(() => {
    for at, line in lines {
      request = line.strip_prefix("$ ask ") else continue
      expect ask(request) == lines[at + 1]
    }
  })
}
