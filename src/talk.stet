// Handles one connection: it reads each line, carries out the request, and sends the reply.
import error
import net
import tasks
import server/config
import server/listener
import ./announcements { Announcements }
import ./answers
import ./callers { Caller }
import ./connections { Connections }
import ./handhelds { Status }
import ./lobby { Lobby }
import ./names { Name }
import ./protocol { Request }
import ./refusal { Refusal }
import ./requests
import ./roster { Visit, Visitor }
import ./storage { Command }

const max_line_size = 8_192  // The longest list of different zones takes under half of this.
const sign_in_timeout = 60s

pub const options: listener.Options = listener.Options {
  shutdown_timeout: 4s,
  files_per_connection: 0,
}

type Session {
  caller: Caller,
  max_wait: Duration,
  is_watching: Bool = false,
  shown_status: Status? = none,
}
  claim if @is_watching { @caller.role is :escort }

// This is written apart from `protocol.may_make`, so that one slip can't change both.
spec fn may_confirm(caller: Caller, command: Command) -> Bool {
  match command {
    :set_clearances(_, _) | :remove(_) | :hand_over(_, _) => caller.role is :security
    :set_duty(escort, is_on_duty) => caller == Caller { role: :escort, name: escort }
      or (caller.role is :security and not is_on_duty)
    :end_visit(_, reporter) => reporter == caller
    :begin_visit(_, _) => false  // A visitor has to wait for their turn.
  }
}

spec fn is_security_signed_in() -> Bool {
  last callers.sign_in returned caller and caller.role is :security
}

pub fn handle_connection(
  edit connection: listener.Connection,
  tokens: config.Tokens,
  max_wait: Duration,
) {
  // Each change is made in the name of whoever signed in, and is one that they may make.
  claim before confirm(command) {
    last callers.sign_in returned caller and may_confirm(caller, command)
  }

  claim before requests.wait_for_escort(_, visitor, _) {
    last callers.sign_in returned Caller { role: :kiosk, name: visitor.kiosk }
  }

  // Only an escort answers an offer, and in their own name.
  claim before Lobby.accept(name, _) {
    last callers.sign_in returned Caller { role: :escort, name }
  }

  claim before Lobby.decline(name, _) {
    last callers.sign_in returned Caller { role: :escort, name }
  }

  // Only security sees the roster and the line. Anyone else only sees what's their own.
  claim before storage.saved_roster() { is_security_signed_in() }
  claim storage.first_roster never called
  claim before Lobby.away() { is_security_signed_in() }
  claim before Lobby.waiting() { is_security_signed_in() }
  claim before storage.saved_visits(caller) { last callers.sign_in returned caller }
  claim before Lobby.offers_for(caller) { last callers.sign_in returned caller }
  claim before Lobby.status_of(name) {
    last callers.sign_in returned Caller { role: :escort, name }
  }

  // Nobody is served on a connection that isn't counted as theirs.
  claim before Session.serve(session, _) {
    last callers.sign_in returned session.caller
      and last connections.admit(session.caller) returned _
      and Connections.remove never called
  }

  connection.mark_idle()
  greeting = tasks.limit_waits(sign_in_timeout, () => connection.read_line(max_line_size))

  // Its cleanup runs after the admission's. A failing disk can keep that going for a long time, and
  // the connection mustn't count meanwhile.
  _follower = announcements.follow_session()
  admission = connections.admit(
    callers.sign_in(connection.socket, protocol.parse_sign_in(greeting), tokens)
  ) catch e {
    return connection.send("ERR {e.name}\n")
  }

  caller = admission.caller

  // Kiosks and handhelds stay connected through quiet hours. TCP keepalive drops a dead one.
  connection.read_timeout = options.idle_timeout
  connection.idle_timeout = forever
  connection.send("OK {caller.role.name} {caller.name}\n")

  var session = Session { caller, max_wait }
  session.serve(edit connection)
}

fn Session.serve(edit self, edit connection: listener.Connection) {
  loop {
    line = @next_line(edit connection)
    @respond(edit connection, protocol.parse(line)) catch e {
      match e {
        // The client may be speaking another protocol, so its later lines mustn't run as commands.
        Refusal(:unknown_command) => return connection.send("ERR unknown_command\n")
        Refusal(refusal) => connection.send("ERR {refusal.name}\n")
        error.Error(failure) => {
          Log.line("can't reach the saved roster: {failure}")
          connection.send(
            if failure.had_no_effect() { "ERR unavailable\n" } else { "ERR outcome_unknown\n" }
          )
        }
        listener.EndReason(reason) => fail reason
      }
    }
  }
}

// Reads the next request. Until it comes, a handheld that's watching is told of each new status.
fn Session.next_line(edit self, edit connection: listener.Connection) -> List<u8> {
  escort = @caller.name
  while @is_watching {
    status = Lobby.status_of(escort)
    if @shown_status != status { connection.send("{protocol.status_notice(status)}\n") }
    @shown_status = status

    connection.mark_idle()
    return connection.read_line_or(
      max_line_size,
      handhelds.on_status_change(escort),
      () => Lobby.status_of(escort) != status,
    ) else continue
  }

  connection.mark_idle()  // A shutdown doesn't wait for a connection that is between requests.
  connection.read_line(max_line_size)
}

fn Session.respond(edit self, edit connection: listener.Connection, request: Request) {
  if not protocol.may_make(@caller.role, request) { fail Refusal.forbidden }

  reply = match request {
    :request_escort(zones, name) => {
      visitor = Visitor { name, zones, kiosk: @caller.name }
      return requests.request_escort(edit connection, visitor, @max_wait)
    }
    :end_visit(id) => confirm(:end_visit(id, @caller))
    :check_in => confirm(:set_duty(@caller.name, true))
    :check_out => confirm(:set_duty(@caller.name, false))
    :watch => {
      @is_watching = true
      @shown_status = none
      "OK"
    }
    :accept(id) => protocol.acceptance_reply(answers.accept(@caller.name, id))
    :decline(id) => {
      answers.decline(@caller.name, id)
      "OK"
    }
    :set_clearances(escort, clearances) => confirm(:set_clearances(escort, clearances))
    :take_off_duty(escort) => confirm(:set_duty(escort, false))
    :remove(escort) => confirm(:remove(escort))
    :hand_over(id, escort) => confirm(:hand_over(id, escort))
    :list_roster => protocol.roster_listing(storage.saved_roster(), Lobby.away())
    :list_waiting => protocol.waiting_listing(Lobby.waiting(), Clock.monotonic())
    :list_visits => protocol.visits_listing(visits_for(@caller))
    :list_offers => protocol.offers_listing(Lobby.offers_for(@caller))
  }

  connection.send("{reply}\n")
}

fn confirm(command: Command) -> Text {
  // "OK" is only said once this command, and no other, has been saved.
  claim before storage.execute(saved) { saved == command }
  claim if succeeds { storage.execute returned _ }

  _ = storage.execute(command)
  "OK"
}

fn visits_for(caller: Caller) -> List<(Name, Visit)> {
  claim if succeeds and caller.role is :kiosk { last Announcements.show returned result }

  visits = storage.saved_visits(caller)
  if caller.role is not :kiosk { return visits }

  // The server may have ended one of them by now, and no longer be following it.
  announcements.wait_for_saves(visits)
  Announcements.show(Lobby.without_ended(visits))
}

// The listener calls this whenever a connection ends, unless handle_connection returned normally.
pub fn send_goodbye(socket: net.Conn, reason: listener.EndReason) {
  match reason {
    :full => _ = Net.write(socket, "ERR server_full\n")
    :too_long => _ = Net.write(socket, "ERR line_too_long\n")
    :draining | :idle | :stopped(_) | :closed | :aborted => {}
  }
}
