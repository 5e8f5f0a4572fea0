// Types the examples in README.md, and expects the replies that it shows.
import server/scenarios { kill, start }
import ../main { send, with_server }

with scenarios

const readme: [u8] = embed "../../README.md"

data Exchange { request: Text, reply: List<Text> = [] }

// An example is an indented block in which each request is marked, and is followed by its reply.
fn exchanges() -> List<Exchange> {
  var found = List<Exchange>()
  for block in readme.utf8_lossy().split_text("\n\n") {
    if not block.starts_with("    > ") { continue }
    for line in block.lines() {
      if line.strip_prefix("    > ") is some(request) {
        found.push(Exchange { request })
      } else {
        found[found.size - 1].reply.push(line.trim())
      }
    }
  }

  found
}

test "the examples in README.md run as shown, one after another" {
  with_server(() => {
    kill()
    start(["TOKENS=ann:0123456789abcdef"])
    expect exchanges().size == readme.utf8_lossy().count("\n    > ") > 0
    for Exchange { request, reply } in exchanges() {
      expect send("newcomer", request) == reply.join("\n")
    }
  })
}
