// Handles one connection, which carries one document. Connections share nothing.
import json
import net
import tasks
import server/listener { Connection, EndReason }
import ./document { Document }
import ./protocol { Event, Problem, Request }

const max_line_size = 256 << 10
const max_document_size = 4 << 20  // all of its requests together, which is over a thousand pages
const bytes_per_write = 64 << 10

pub const options: listener.Options = listener.Options {
  shutdown_timeout: 4s,
  files_per_connection: 0,
  memory_per_connection: 4 << 20,
  limits: tasks.Limits { cpu: :per_slice(10s), memory: 512 << 20 },
}

// However the draft ends, its document is closed, so an editor that's still listening is never left
// with a pending mark.
pub fn handle_connection(edit connection: Connection) {
  claim if succeeds { Document.close called }

  // The last events that it sends are the remaining settlements and the report.
  claim if succeeds {
    any Document.close(_) returned closing {
      last send(_, events) returned _
        and events.size >= closing.size
        and events[events.size - closing.size..] == closing
    }
  }

  var contract = Document(), last_events = List<Event>()
  annotate_until_close(edit connection, edit contract) catch Problem(problem) {
    last_events.push(:error(problem))
  }

  last_events.append(contract.close())
  as_cleanup(() => send(edit connection, last_events))  // A shutdown may have canceled this task.

  // Without this, a shutdown would reset the connection and lose the report.
  connection.mark_idle()
}

fn annotate_until_close(edit connection: Connection, edit contract: Document) {
  // Each paragraph is sent back, followed by all that it settled. What's known gets its reply,
  // unless it's refused.
  claim if succeeds or fails Problem(_) {
    send.calls.size + (if Document.add_known failed { 1 } else { 0 })
      == Document.add.calls.size + Document.add_known.calls.size
  }

  claim before send(_, events) {
    if last json.decode_strict<Request>(_) returned :known(_) {
      last Document.add_known(_, _) returned reply and events == [:known(reply)]
    } else {
      last Document.add(_, _) returned added and events == [:paragraph(added.0)] + added.1
    }
  }

  var size = 0
  loop {
    invariant not Document.add_known failed

    line = read_line(edit connection)
    size += line.size
    request = json.decode_strict<Request>(line) catch e {
      fail Problem { message: "bad request: {e}" }
    }

    match request {
      :known(_) | :paragraph(_) if size > max_document_size or contract.is_full() => fail Problem {
        message: "the document is too large",
      }
      :known(known) => send(edit connection, [:known(contract.add_known(known))])
      :paragraph(draft) => {
        (paragraph, settled) = contract.add(draft)
        send(edit connection, [:paragraph(paragraph)] + settled)
      }
      :close => return
    }
  }
}

fn read_line(edit connection: Connection) -> List<u8> {
  connection.mark_idle()  // A shutdown doesn't wait for a connection that is between requests.
  connection.read_line(max_line_size) catch reason {
    fail Problem { message: explain(reason) else fail reason }
  }
}

fn send(edit connection: Connection, events: [Event]) {
  var unsent = ""
  for event in events {
    protocol.encode_in_fragments(event, fragment => {
      if unsent.size >= bytes_per_write { write(edit connection, replace(edit unsent, "")) }
      unsent.add(fragment)
    })
  }

  write(edit connection, unsent)
}

// This keeps reading, since an editor may send its whole draft before it reads any reply.
fn write(edit connection: Connection, text: Str) {
  connection.send_while_reading(text, 2 * max_document_size)
}

// Returns none if nothing more can be sent.
table explain(reason: EndReason) -> Str? {
  :full                   => "the server is full"
  :idle                   => "the editor was silent for too long"
  :draining               => "the server is shutting down"
  :too_long               => "the request is too long"
  :closed                 => "the input ended without a close request"
  :stopped(_) or :aborted => none
}

// The listener calls this whenever a connection ends, unless handle_connection returned normally.
pub fn send_goodbye(socket: net.Conn, reason: EndReason) {
  message = explain(reason) else return
  _ = Net.write(socket, protocol.encode(:error(Problem { message })))
}
