// A simulated relay that goes wrong at a chosen step, which the scenarios' own can't do.
import net
import streams

pub const relay_port: net.Port = 2525

// `line` is how the client's line for that step begins.
pub table Step | line: Str {
  reset        | "RSET"
  sender       | "MAIL"
  recipient    | "RCPT"
  data         | "DATA"
  end_of_data  | "."
}

pub table Mishap | answer: Str          | closes: Bool {
  silence        | ""                   | false
  hang_up        | ""                   | true
  closing        | "421 going down\r\n" | true
  deferral       | "451 try later\r\n"  | false
  refusal        | "550 no\r\n"         | false
  nonsense       | "what?\r\n"          | false
}

// `turns` says which of its arrivals at the step go wrong, counting from 1 across all connections.
pub fn serve(step: Step, mishap: Mishap, turns: [Int]) {
  listener = net.listen("127.0.0.1", relay_port) catch e { panic("{e}") }
  var turn = 0
  while listener.next_client() is :ok(client) {
    converse(client, step, mishap, turns, edit turn) catch _ {}  // The client may hang up.
  }
}

fn converse(client: net.Conn, step: Step, mishap: Mishap, turns: [Int], edit turn: Int) {
  client.add("220 ready\r\n")
  var lines = streams.LineReader.new(1000), is_in_body = false
  while client.next_line(edit lines) {
    line = lines.line()
    if is_in_body and line != "." { continue }
    is_in_body = false
    if line.starts_with(step.line) {
      turn += 1
      if turns.has(turn) {
        client.add(mishap.answer)
        if mishap.closes { return }
        continue
      }
    }

    is_in_body = line == "DATA"
    client.add(if is_in_body { "354 go on\r\n" } else { "250 ok\r\n" })
  }
}
