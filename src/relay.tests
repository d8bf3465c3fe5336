// Helpers for the tests that play the mail relay, a line at a time.
import server/scenarios { close, listen_at, write }

pub const greeting: List<Text> = ["220 ready", "250 hello", "250 sender ok", "250 recipient ok"]

// Plays the relay until the server asks to send the mail's text, and returns what the server said.
pub fn greet(connection: Str = "relay") -> Text {
  listen_at(connection, 2525)
  var heard = ""
  for line in greeting {
    for sent in write(connection, "{line}\r\n", 10m) { heard.add(sent.body) }
  }

  heard
}

// Asks for the mail's text, and returns whether its last line came too.
pub fn take_text() -> Bool {
  write("relay", "354 go on\r\n", 5s)
    .any(sent => sent.contains("over its throttle budget") and sent.body.ends_with("\r\n.\r\n"))
}

pub fn answer_with(answer: Str) {
  _ = write("relay", "{answer}\r\n", 1s)
  close("relay")
}
