// The reply to a request that succeeded.

pub data Reply { lines: List<Text> = [], summary: Text }

// The lines are indented, so a client knows that the first one that isn't ends the reply.
pub fn Reply.render(self) -> Text {
  @lines.map(line => "  {line}\n").join("") + "OK {@summary}\n"
}

expect Reply { lines: ["OK"], summary: "1 student" }.render() == "  OK\nOK 1 student\n"
