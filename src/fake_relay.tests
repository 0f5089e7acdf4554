// A mail relay for scenes. Unlike the library's, which `set_peer` controls, it can go wrong at any
// one step of SMTP.
import net
import streams
import tasks
import server/scenarios
import ./main
import ./scenes

pub type Stage = greeting | hello | start_tls | login | sender | recipient | data | final_dot
pub type Answer = after(Duration) | code(Int) | hang | hang_up

// With a name, it's only for that operator's emails, once the relay has been told whose they are.
pub data Quirk { stage: Stage, answer: Answer, name: Text? = none }

// An email that the relay has read to its final dot.
pub data Received { name: Text, lines: List<Text>, is_accepted: Bool }

pub fn Received.header(self, name: Str) -> Text {
  line = @lines.first_where(it => it.starts_with("{name}: ")) else panic("no such header")
  line.trim_prefix("{name}: ")
}

pub data FakeRelay { quirks: List<Quirk> = [], received: List<Received> = [] }

pub shared port Relay = FakeRelay { set_quirks, answer, keep, tries_for }

pub fn FakeRelay.set_quirks(edit self, take quirks: List<Quirk>) { @quirks = quirks }

pub fn FakeRelay.answer(self, stage: Stage, name: Str) -> Answer {
  @quirks.first_where(it => it.stage == stage and (it.name is none or it.name == name))?.answer
    else :after(0s)
}

pub fn FakeRelay.keep(edit self, take email: Received) { @received.push(email) }

pub fn FakeRelay.tries_for(self, name: Str) -> List<Received> {
  @received.filter(it => it.name == name)
}

// The first word of the subject of each email that the relay has accepted for this operator.
pub fn accepted_for(name: Str) -> List<Text> {
  Relay.tries_for(name).filter(it => it.is_accepted).map(it => copy it.header("Subject").cut(':').0)
}

// A relay that `pipelines` lets the server send several commands before it reads their replies.
pub fn with_relay(pipelines: Bool = false, scene: fn()) {
  settings = scenes.settings_for(60s, "127.0.0.1:2525") + ["SMTP_LOGIN=watch:secret@127.0.0.1"]
  scenarios.run(main.main, settings: settings, beside: () => serve(pipelines), scene)
}

fn serve(pipelines: Bool) {
  listener = net.listen("127.0.0.1", 2525) catch _ { panic("the relay's port is free") }
  tasks.workers(
    () => listener.next_client(),
    connection => {
      var session = Session { connection, pipelines }
      session.run() catch _ {}  // One side or the other has hung up.
    },
  )
}

type HungUp {}

unique type Session {
  connection: net.Conn,
  pipelines: Bool,
  lines: streams.LineReader = streams.LineReader.new(1_000),
  name: Text = "",
}

fn Session.run(edit self) {
  _ = @reply(:greeting, "220 relay")
  loop {
    line = @read_line()
    _ = match line.cut(' ').0 {
      "EHLO" => {
        offer = if @pipelines { "250-PIPELINING\r\n" } else { "" }
        @reply(:hello, "250-relay\r\n{offer}250-STARTTLS\r\n250 AUTH PLAIN")
      }
      "STARTTLS" => @reply(:start_tls, "220 go ahead")  // A scene's TLS changes no bytes.
      "AUTH" => @reply(:login, "235 welcome")
      "MAIL" => @reply(:sender, "250 ok")
      "RCPT" => {
        @name = line.trim_prefix("RCPT TO:<").cut('@').0
        @reply(:recipient, "250 ok")
      }
      "DATA" => @reply(:data, "354 go ahead") and @read_email()
      else => return
    }
  }
}

fn Session.read_email(edit self) -> Bool {
  var email = Received { name: @name, lines: [], is_accepted: false }
  while email.lines.last() != "." { email.lines.push(@read_line()) }
  answer = Relay.answer(:final_dot, @name)
  Relay.keep(Received { ..email, is_accepted: answer is :after(_) })
  @give(answer, "250 queued")
}

fn Session.read_line(edit self) -> Text {
  if not @connection.next_line(edit @lines) { fail HungUp {} }
  @lines.line().utf8_lossy()
}

fn Session.reply(self, stage: Stage, yes: Str) -> Bool { @give(Relay.answer(stage, @name), yes) }

// Returns whether it said yes.
fn Session.give(self, answer: Answer, yes: Str) -> Bool {
  match answer {
    :after(delay) => {
      _ = tasks.sleep(delay)
      @connection.add("{yes}\r\n")
    }
    :code(code) => @connection.add("{code} no\r\n")
    :hang => {
      while @connection.next() is not none {}
      fail HungUp {}
    }
    :hang_up => fail HungUp {}
  }

  answer is :after(_)
}
