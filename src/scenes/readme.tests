// The sessions in README.md run as they're shown.
import server/scenarios
import ./harness { send, with_mixed_server }

with scenarios

const readme: Str = embed "../../README.md"

test "each session in README.md gets just the replies that it shows, at a new yard" {
  sessions = readme.split_text("\n\n").filter(block => block.starts_with("    > "))
  expect not sessions.is_empty()

  shown = each(sessions).lines().map(line => copy line.trim())
  requests = shown.filter_map(line => copy line.strip_prefix("> "))
  with_mixed_server(() => {
    session = requests.map(request => "> {request}\n{send("a", request)}")
    expect session.join("\n") == shown.join("\n")
  })
}
