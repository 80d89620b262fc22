// Sends two messages by pipelined SMTP (RFC 2920), to a scripted server that hangs up partway
// through. To make a real client, provide `Connection` with a socket.
import pipeline { Event, Pipeline, Shape, Ticket }

// A line break inside a command would make it two, and the second one's reply would go to another.
type Line = Text where not it.has('\r') and not it.has('\n')

port Connection {
  write_line(line: Line)

  // Returns none once the connection is closed.
  read_line() -> Text?
}

type Kind = more | accepted | send_body | refused | closing | garbage

fn classify(line: Str) -> Kind {
  if line.get(3) == '-' { return :more }
  if line.starts_with("421") { return :closing }
  match line.get(0) else ' ' {
    '2' => :accepted
    '3' => :send_body
    '4' | '5' => :refused
    else => :garbage
  }
}

const usual: Shape<Kind> = Shape<Kind>.many([:more], until: [:accepted]).or_error([:refused])

// DATA is answered twice: once to ask for the body, and once to accept it.
const body_then_usual: Shape<Kind> = Shape<Kind>.many([:more], until: [:send_body]).then(usual)

type Message { mail_ticket: Ticket, body: Text }

type Client {
  smtp: Pipeline<Text, Kind, Text>,
  // Each message by the ticket of its DATA, until that has its outcome.
  messages: Map<Ticket, Message> = Map(),
  // The last MAIL that the server accepted. One is enough, since the next isn't sent until this
  // message's DATA has its outcome.
  accepted_mail: Ticket? = none,
}

fn Client.submit_message(edit self, recipients: [Line], body: Str) {
  // If the last message was refused, the server still has its recipients.
  @smtp.submit("RSET", usual)
  mail_ticket = @smtp.submit("MAIL FROM:<ann@example.org>", usual)
  for recipient in recipients { @smtp.submit("RCPT TO:<{recipient}>", usual) }

  // Anything that followed DATA could be taken for the body.
  data_ticket = @smtp.submit("DATA", body_then_usual, :last)
  @messages[data_ticket] = Message { mail_ticket, body }
}

// A lone dot ends the body, so a line that begins with a dot gets a second one, which the server
// removes. Some servers end a line at a lone CR, so that counts as a line break too.
fn write_body(body: Str) {
  for line in body.replace("\r\n", "\n").replace("\r", "\n").lines() {
    Connection.write_line(if line.starts_with(".") { ".{line}" } else { line })
  }

  Connection.write_line(".")
}

// A body is only written if its own MAIL was accepted. A server that asks for any other may still
// have another message's recipients. Even a lone dot would send them something, so the only way out
// is to hang up.
fn Client.answer_prompt(edit self, data_ticket: Ticket) {
  if @messages.get(data_ticket) is some(message) and @accepted_mail == message.mail_ticket {
    write_body(message.body)
  } else {
    @smtp.disconnect()
  }
}

fn Client.handle(edit self, event: Event<Text, Text>) {
  match event {
    :part(ticket, line) => if classify(line) == :send_body { @answer_prompt(ticket) }
    :finished(finished) => {
      if finished.command.starts_with("MAIL ") and finished.outcome is :answered(_) {
        @accepted_mail = finished.ticket
      }

      @messages.swap_remove(finished.ticket)
    }
    :unsolicited(_) | :unexpected(_) => {}
  }
}

fn report(event: Event<Text, Text>) {
  match event {
    :part(_, _) => {}
    :finished(finished) => Console.print("    {finished.command}: {finished.outcome}")
    :unsolicited(line) => Console.print("    the server says {line}")
    :unexpected(line) => Console.print("    stopped by {line}")
  }
}

// Runs until every command has its outcome. Events come first, since taking a mode change's outcome
// is what lets the next command out. If the pipeline has stopped by then, a real client has to
// close its socket.
fn Client.run(edit self) {
  loop {
    if @smtp.next_event() is some(event) {
      report(event)
      @handle(event)
    } else if @smtp.next_to_send() is some(outgoing) {
      Connection.write_line(outgoing.command)
    } else if @smtp.in_flight_count() == 0 {
      return
    } else if Connection.read_line() is some(line) {
      @smtp.receive(classify(line), line)
    } else {
      @smtp.disconnect()
    }
  }
}

// Prints the conversation, and replies from a script.
type ScriptedServer { replies: Deque<Text> }

ScriptedServer is Connection {
  fn write_line(self, line: Line) { Console.print("C: {line}") }

  fn read_line(edit self) -> Text? {
    line = try @replies.pop_front()
    Console.print("S: {line}")
    line
  }
}

// The server's greeting has already been read.
const script: List<Text> = [
  "250-mail.example.com",
  "250 PIPELINING",
  "250 reset",
  "250 sender ok",
  "250 recipient ok",
  "550 no such user",
  "354 go ahead",
  "250 queued",
  "250 reset",
  "250 sender ok",
  "421 shutting down",
]

fn main() {
  var client = Client { smtp: Pipeline.new(unsolicited: [:closing]) }
  client.smtp.submit("EHLO example.org", usual, :alone)
  client.submit_message(["bo@example.com", "nobody@example.com"], "Lunch at noon?")
  client.submit_message(["cy@example.com"], "Running late.")
  client.smtp.submit("QUIT", usual, :last)
  with Connection = ScriptedServer { replies: Deque.of(script) } { client.run() }
}
