// These tests run the real main on a simulated network and clock.
import json
import tasks
import server/scenarios { checkpoint, close, send_sigterm, wait, write_bytes }
import ./editor { Editor, as_request, message_for }
import ./model { Given, Line, Message }
import ./protocol { Draft, Event, Request }

fn with_server(scenario: fn()) {
  scenarios.run(main, settings: ["--listen", "127.0.0.1:8090"], scenario)
}

// Sends text on the named connection, and returns the lines that arrive within a second.
fn send(connection: Str, text: Str) -> List<Text> {
  write_bytes(connection, text, 1s).bytes().utf8_lossy().lines().map(line => "{line}")
}

fn paragraph(text: Str) -> Text { `{"type":"paragraph","text":` + json.quote(text) + "}\n" }

fn request_for(line: Line) -> Text {
  json.encode(Request.paragraph(Draft { text: line.text(), heading: line.is_flagged() })) + "\n"
}

const close_request = "\{\"type\":\"close\"}\n"

fn type_of(line: Str) -> Text { json.parse(line).at("type").text() }

test "a paragraph returns at once, and the report ends the connection" with scenarios {
  with_server(() => {
    expect send("a", paragraph("it is\nagreed"))
      == [`{"type":"paragraph","paragraph":1,"pieces":[{"text":"it is\nagreed"}]}`]

    reply = write_bytes("a", close_request, 1s)
    expect type_of(reply.bytes().utf8_lossy()) == "report"
    expect reply.is_closed()
  })
}

test "links, marks, settlements and the report have their documented form" with scenarios {
  fee = `{"kind":"term","name":"Fee","paragraph":2}`
  with_server(() => {
    expect send("a", paragraph("Pay the Fees")) == [
      `{"type":"paragraph","paragraph":1,"pieces":[{"text":"Pay"},{"text":" the "},`
        + `{"text":"Fees","note":{"pending":1}}]}`,
    ]
    expect send("a", paragraph("“Fee” means the Price")) == [
      `{"type":"paragraph","paragraph":2,"pieces":[{"text":"“"},{"text":"Fee","note":{"defines":`
        + fee
        + `}},{"text":"” means the "},{"text":"Price","note":{"pending":2}}]}`,
      `{"type":"settled","mark":1,"outcome":"link","paragraph":1,"piece":2,`
        + `"pieces":[{"text":"Fees","note":{"link":`
        + fee
        + `}}]}`,
    ]
    expect send("a", close_request) == [
      `{"type":"settled","mark":2,"outcome":"fault","paragraph":2,"piece":3,`
        + `"pieces":[{"text":"Price","note":{"fault":{"kind":"term","name":"Price"}}}]}`,
      `{"type":"report","paragraphs":2,"missing":[{"kind":"term","name":"Price",`
        + `"paragraphs":[2]}],"repeated":[],"unused":[],"unusable":[]}`,
    ]
  })
}

test "a late link has its documented form" with scenarios {
  with_server(() => {
    _ = send("a", paragraph("see it. Goods follow"))
    expect send("a", paragraph("“Goods” means nails"))[1]
      == `{"type":"late_link","paragraph":1,"piece":1,"pieces":[{"text":"Goods",`
        + `"note":{"link":{"kind":"term","name":"Goods","paragraph":2}}}]}`
  })
}

test "a listing starts no annex, so the body's terms go on after it" with scenarios {
  listing = `{"type":"paragraph","text":"Annex A – Prices","listing":true}` + "\n"
  with_server(() => {
    requests = listing + paragraph("“Fee” means 5") + paragraph("Annex A") + paragraph("the Fee")
    expect editor_after(send("a", requests + close_request)).shown()
      == ["[Annex A>3] – Prices", "“Fee” means 5", "Annex A", "the [Fee>2]"]
  })
}

test "a heading's flag changes nothing in a listing, or if it's false" with scenarios {
  requests = [
    `{"type":"paragraph","text":"Annex B","heading":true,"listing":true}`,
    `{"type":"paragraph","text":"Annex A","heading":false}`,
    `{"type":"paragraph","text":"Annex C to the services agreement","heading":false}`,
    close_request,
  ]
  with_server(() => {
    closed = editor_after(send("a", requests.join("\n")))
    expect closed.shown() == ["[Annex B!]", "Annex A", "[Annex C!] to the services agreement"]
    expect closed.findings()
      == ["missing annex Annex B in the body [1]", "missing annex Annex C in Annex A [3]"]
  })
}

fn editor_after(replies: [Text]) -> Editor {
  var applied = Editor {}
  applied.apply(replies.map(line => json.decode_strict<Event>(line)))
  applied
}

fn leave_a_mark(connection: Str) {
  expect send(connection, paragraph("the Fee"))[0].contains("pending")
}

const early_close: List<Text> = ["error", "settled", "report"]

test "a bad request settles the marks and closes the document" with scenarios {
  line = each("hello\n", "\n", "\{\"type\":\"paragraph\"}\n", paragraph("a".repeat(256 << 10)))
  with_server(() => {
    leave_a_mark("a")
    expect send("a", line + paragraph("ignored")).map(type_of) == early_close
  })
}

fn known(members: Str) -> Text { `{"type":"known",` + members + "}\n" }

test "what's known has its documented reply and links" with scenarios {
  with_server(() => {
    expect send("a", known(`"names":["force majeure","Node.js","","Annex A","Smart-ID"]`))
      == [`{"type":"known","ignored":["force majeure","Node.js","","Annex A"]}`]
    for members in [`"names":[]`, `"names":["Fee"],"source":"Lease"`] {
      expect send("a", known(members)) == [`{"type":"known","ignored":[]}`]
    }

    _ = send("a", paragraph("Fees go by Smart ID"))
    expect send("a", close_request)[..2] == [
      `{"type":"late_link","paragraph":1,"piece":0,"pieces":[{"text":"Fees",`
        + `"note":{"link":{"kind":"term","name":"Fee","source":"Lease"}}}]}`,
      `{"type":"settled","mark":1,"outcome":"link","paragraph":1,"piece":2,`
        + `"pieces":[{"text":"Smart ID","note":{"link":{"kind":"name","name":"Smart-ID"}}}]}`,
    ]
  })
}

test "a source's repeated term has its documented form" with scenarios {
  with_server(() => {
    requests = known(`"names":["Fee"],"source":"Lease"`) + paragraph("“Fee” means the Fee")
    expect send("a", requests + close_request).last()
      == `{"type":"report","paragraphs":1,"missing":[],"repeated":[{"kind":"term","name":"Fee",`
        + `"source":"Lease","paragraphs":[1]}],"unused":[],"unusable":[]}`
  })
}

test "what's known gets its reply between paragraphs, and serves both" with scenarios {
  requests = paragraph("1. The buyer is in Finland.")
    + known(`"names":["Finland"]`)
    + paragraph("2. Finland is the place of work, and notices go to Helsinki.")
  with_server(() => {
    replies = send("a", requests + close_request)
    expect replies.map(type_of)
      == ["paragraph", "known", "paragraph", "settled", "late_link", "settled", "report"]
    expect replies[1] == `{"type":"known","ignored":[]}`
    for reply in replies[3..5] {
      expect reply.contains(`{"link":{"kind":"name","name":"Finland"}}`)
    }

    expect replies[6]
      == `{"type":"report","paragraphs":2,"missing":[{"kind":"term","name":"Helsinki",`
        + `"paragraphs":[2]}],"repeated":[],"unused":[],"unusable":[]}`
  })
}

test "a bad request after a paragraph makes nothing known, and nor does another's" with scenarios {
  with_server(() => {
    _ = send("other", known(`"names":["Finland"]`))
    bad = known(`"names":["Finland"],"source":""`)
    replies = send("a", paragraph("1. The buyer is in Finland.") + bad)
    expect replies[1..].map(type_of) == early_close
    expect editor_after(replies).shown() == ["1. The buyer is in [Finland!]."]
    expect editor_after(replies).findings() == ["missing term Finland in the body [1]"]
    expect editor_after(send("other", paragraph("in Finland") + close_request)).findings() == []
  })
}

test "a name that comes too late closes the document, and its message adds nothing" with scenarios {
  requests = paragraph("in Finland") + paragraph("Annex A") + paragraph("with Jira")
  with_server(() => {
    before = send("a", requests)
    after = send("a", known(`"names":["Jira","Finland"]`))
    expect after.map(type_of) == early_close
    expect json.parse(after[0]).at("message").text()
      == `bad request: "Finland" had to be known before a part that uses it ended`
    expect editor_after(before + after).shown() == ["in [Finland!]", "Annex A", "with [Jira!]"]
    expect editor_after(before + after).findings()
      == ["missing term Finland in the body [1]", "missing term Jira in Annex A [3]"]
  })
}

test "what's known needs a list of texts, and a source that isn't empty" with scenarios {
  request = each(
    `{"type":"known"}` + "\n",
    known(`"names":null`),
    known(`"names":"Fee"`),
    known(`"names":["Fee",1]`),
    known(`"names":["Fee"],"source":""`),
  )
  with_server(() => {
    replies = send("a", request)
    expect replies.map(type_of) == ["error", "report"]
    expect replies[0].contains("bad request")
    expect editor_after(replies).findings() == []
  })
}

test "a null source is no source, and one of only a space isn't empty" with scenarios {
  requests = known(`"names":["Fee"],"source":null`)
    + known(`"names":["Rate"],"source":" "`)
    + paragraph("1. The buyer pays the Fee at the Rate.")
  with_server(() => {
    replies = send("a", requests + close_request)
    expect replies[..2].all(reply => reply == `{"type":"known","ignored":[]}`)
    expect editor_after(replies).links() == ["1 to name Fee", "1 to term Rate from  "]
    expect editor_after(replies).findings() == []
  })
}

test "a silent editor's marks are settled" with scenarios {
  with_server(() => {
    leave_a_mark("a")
    wait(61s)
    expect send("a", "").map(type_of) == early_close
  })
}

test "a shutdown settles the marks, even in the middle of a request" with scenarios {
  (unfinished, limit_ms) = each(("", 1000), (`{"type":`, 4000))
  with_server(() => {
    leave_a_mark("a")
    _ = send("a", unfinished)
    since = checkpoint()
    send_sigterm()
    expect since.exit_codes() == [0]
    expect checkpoint().at - since.at < limit_ms
    expect send("a", "").map(type_of) == early_close
  })
}

test "a request can be split anywhere" with scenarios {
  request = paragraph("“Töö” means")
  at = each(1, 29, request.size - 1)
  with_server(() => {
    expect write_bytes("a", request.bytes[..at], 1s).bytes().is_empty()
    expect write_bytes("a", request.bytes[at..], 1s).bytes().contains(`"name":"Töö"`)
  })
}

test "a line may end with CR LF, and nothing after the close is read" with scenarios {
  requests = paragraph("The buyer pays the Fee.") + close_request + paragraph("“Fee” means 5")
  with_server(() => {
    replies = send("a", requests.replace("\n", "\r\n"))
    expect replies.map(type_of) == ["paragraph", "settled", "report"]
    closed = editor_after(replies)
    expect closed.shown() == ["The buyer pays the [Fee!]."]
    expect closed.report?.paragraphs == 1
    expect closed.findings() == ["missing term Fee in the body [1]"]
  })
}

test "a dropped connection leaves nothing behind" with scenarios {
  with_server(() => {
    _ = send("a", paragraph("“Fee” means 5"))
    close("a")
    leave_a_mark("a")
  })
}

test "editors that work at once don't see each other's terms" with scenarios {
  with_server(() => {
    reports = simulate(only: [], () => tasks.map_index(3, i => {
      _ = send("editor-{i}", paragraph("“Fee{i}” means 5"))
      send("editor-{i}", paragraph("the Fee0, Fee1, Fee2") + close_request).last() else ""
    }))

    for i, report in reports {
      expect type_of(report) == "report"
      for term in 0..3 { expect report.contains("Fee{term}") == (term != i) }
    }
  })
}

type ShortContract = List<Line> where it.size <= 12
type FewGivens = List<Given> where it.size <= 3

test "editors that work at once each get what the model gives for their own contract" (
  contracts: [ShortContract; 3],
  givens: [FewGivens; 3],
) with scenarios {
  with_server(() => {
    editors = tasks.map_index(3, i => {
      for given in givens[i] {
        _ = send("editor-{i}", json.encode(Request.known(message_for(given))) + "\n")
      }

      replies = contracts[i].flat_map(line => send("editor-{i}", request_for(line)))
      editor_after(replies + send("editor-{i}", close_request))
    })

    for i, closed in editors { closed.expect_as_modeled(contracts[i], givens[i]) }
  })
}

type FewMessages = List<Message> where it.size <= 10

test "editors that work at once get what the model gives if what's known comes between paragraphs" (
  drafts: [FewMessages; 3],
) with scenarios {
  with_server(() => {
    _ = tasks.map_index(3, i => {
      var replies = List<Text>(), accepted = List<Message>()
      for message in drafts[i] {
        replies.append(send("editor-{i}", json.encode(as_request(message)) + "\n"))
        if message is :known(given) and model.is_refused(given, after: accepted) { break }
        accepted.push(message)
      }

      is_refused = accepted.size < drafts[i].size
      expect replies.map(type_of).has("error") == is_refused
      if not is_refused { replies.append(send("editor-{i}", close_request)) }

      editor_after(replies).expect_as_modeled(model.lines_of(accepted), model.known_of(accepted))
    })
  })
}
