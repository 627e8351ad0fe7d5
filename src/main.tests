// These tests run the real main on a simulated network and clock.
import json
import server/scenarios { checkpoint, send_sigterm, wait, write_bytes }

fn with_server(scenario: fn()) {
  scenarios.run(main, settings: ["--listen", "127.0.0.1:8090"], scenario)
}

// Sends text on the named connection, and returns the lines that arrive within a second.
fn send(connection: Str, text: Str) -> List<Text> {
  write_bytes(connection, text, 1s).bytes().utf8_lossy().lines().map(line => "{line}")
}

fn paragraph(text: Str) -> Text { `{"type":"paragraph","text":` + json.quote(text) + "}\n" }

const close_request = "\{\"type\":\"close\"}\n"

fn type_of(line: Str) -> Text { json.parse(line).at("type").text() }

test "a paragraph returns at once, and the report ends the connection" with scenarios {
  with_server(() => {
    expect send("a", paragraph("it is\nagreed"))
      == [`{"type":"paragraph","paragraph":1,"pieces":[{"text":"it is\nagreed"}]}`]

    reply = write_bytes("a", close_request, 1s)
    expect type_of(reply.bytes().utf8_lossy()) == "report"
    expect reply.is_closed()
  })
}

test "a bad request closes the document" with scenarios {
  line = each("hello\n", "\n", "\{\"type\":\"paragraph\"}\n", paragraph("a".repeat(256 << 10)))
  with_server(() => {
    expect send("a", line + paragraph("ignored")).map(type_of) == ["error", "report"]
  })
}

test "a silent editor's document is closed" with scenarios {
  with_server(() => {
    _ = send("a", paragraph("it is agreed"))
    wait(61s)
    expect send("a", "").map(type_of) == ["error", "report"]
  })
}

test "a shutdown closes open documents without waiting for them" with scenarios {
  with_server(() => {
    _ = send("a", paragraph("it is agreed"))
    since = checkpoint()
    send_sigterm()
    expect since.exit_codes() == [0]
    expect checkpoint().at - since.at < 1000
    expect send("a", "").map(type_of) == ["error", "report"]
  })
}
