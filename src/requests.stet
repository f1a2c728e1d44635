// A kiosk's REQUEST, from start to finish. Its visitor joins the line and waits for their turn, the
// visit is saved, and the kiosk is told. With --accept-within, their turn comes when an escort
// accepts an offer of them.
import error
import tasks
import server/listener
import server/waiters
import ./announcements { Announcements }
import ./answers { Acceptances }
import ./line { Ticket }
import ./lobby { Lobby }
import ./names { Name }
import ./offers { Verdict }
import ./refusal { Refusal }
import ./roster { VisitId, Visitor }
import ./storage

const retry_delay = 1s

// A kiosk that sends this much behind its request has canceled, since its close may be stuck behind
// the rest.
const flood_size = 64 << 10

// If the connection ends before the reply has been sent, the session's `Follower` ends the visit.
pub fn request_escort(edit connection: listener.Connection, visitor: Visitor, max_wait: Duration) {
  Assignment { visit, escort } = wait_for_escort(edit connection, visitor, max_wait)

  // Nothing watched the connection during the save, and a write to a closed one can succeed.
  fail_if_canceled(edit connection)

  session = tasks.current_unit()
  Announcements.begin_sending(session, visit)
  connection.send("OK {Int(visit)} {escort}\n")
  connection.flush()
  Announcements.remove(session)
}

// ## Waiting in the line

// However a wait ends, even in a panic, its visitor leaves the line.
unique type Place { ticket: Ticket } cleanup leave(ticket)

fn leave(ticket: Ticket) {
  Acceptances.settle(ticket, :withdrawn)
  Lobby.leave(ticket)
}

data Assignment { visit: VisitId, escort: Name }

// Fails with `:closed` if the kiosk cancels first, and with the disk's error if the visit may or
// may not have been saved.
fn wait_for_escort(
  edit connection: listener.Connection,
  visitor: Visitor,
  max_wait: Duration,
) -> Assignment {
  // The visitor takes their own turn, and not someone else's.
  claim before try_to_begin(ticket, served) {
    served == visitor and last Lobby.join(visitor) returned ticket
  }

  // A save that did nothing neither ends the wait nor sends the visitor to the back of the line.
  claim if fails error.Error(failure) { not failure.had_no_effect() }
  claim before try_to_begin(_, _) { Lobby.join.calls.size == 1 and Lobby.leave never called }

  // A visit that may have been saved isn't asked for again, or its visitor could get two escorts.
  claim before try_to_begin(_, _) {
    every try_to_begin returned outcome {
      outcome is none or (outcome is some(:not_saved(failure)) and failure.had_no_effect())
    }
  }

  // A kiosk that's slow to read its earlier replies mustn't hold up the line.
  connection.flush()

  since = Clock.monotonic()
  place = Place { ticket: Lobby.join(visitor, since) }
  deadline = since + max_wait

  loop {
    is_their_turn = wait_for_turn(edit connection, place.ticket, visitor, deadline)
    fail_if_canceled(edit connection)

    outcome = if is_their_turn { try_to_begin(place.ticket, visitor) } else { none }
    match take outcome {
      some(:assigned(assignment)) => return assignment
      some(:not_saved(failure)) if not failure.had_no_effect() => fail failure
      some(:not_saved(failure)) => {
        Log.line("can't save a visit, so its visitor waits: {failure}")

        // The visitor is still in the line, so it's still their turn. An offer's visit is only
        // tried again when its escort accepts again, and that mustn't be kept waiting.
        if not Lobby.makes_offers() {
          pause(edit connection, min(retry_delay, deadline - Clock.monotonic()))
        }
      }
      none => {}
    }

    if Clock.monotonic() >= deadline or listener.is_stopping() or tasks.is_canceled() { break }
  }

  fail if listener.is_stopping() { Refusal.shutting_down } else { Refusal.timed_out }
}

// Returns false if the wait is over, and also when the kiosk sends something, which is left unread.
fn wait_for_turn(
  edit connection: listener.Connection,
  ticket: Ticket,
  visitor: Visitor,
  deadline: MonotonicTime,
) -> Bool {
  socket = connection.socket
  turn = tasks.cancel_when(
    () => waiters.wait_in_queue(
      edit connection,
      [visitor.zones.key()],
      deadline - Clock.monotonic(),
      waiters.WaitOptions { read_ahead_bytes: 0 },
      query => Lobby.answer_waiter(ticket, query),
      _ => some(true),
    ),
    () => _ = Net.wait_for_any([socket], []),
  ) catch :draining {
    none  // That's how a wait in a queue fails when it's canceled.
  }

  Lobby.forget_session(ticket)
  turn else false
}

// ## Saving the visit

type Outcome = assigned(Assignment) | not_saved(error.Error)

// However a save ends, even in a panic, everything that depends on it is told.
unique type Save { ticket: Ticket, session: tasks.UnitId }
  cleanup report_save(ticket, session, :unknown)

fn Save.begin(ticket: Ticket, visitor: Visitor) -> Save {
  session = tasks.current_unit()
  Announcements.begin_save(session, visitor)
  Save { ticket, session }
}

fn Save.end(take self, verdict: Verdict) {
  report_save(@ticket, @session, verdict)
  @cancel_cleanup()
}

fn report_save(ticket: Ticket, session: tasks.UnitId, verdict: Verdict) {
  Announcements.end_save(session, if verdict is :begun(id) { id } else { none })
  Acceptances.settle(ticket, verdict)
  Lobby.end_save(ticket, verdict)
}

// Returns none if the visitor has to go on waiting.
fn try_to_begin(ticket: Ticket, visitor: Visitor) -> Outcome? {
  // A visit is only begun at its visitor's turn.
  claim before storage.begin_visit(escort, served) {
    served == visitor and last Lobby.escort_for(ticket) returned some(escort)
  }

  // The lobby is told just what came of the save.
  claim before Save.end(save, verdict) {
    save.ticket == ticket and match verdict {
      :begun(id) => last storage.begin_visit returned some(id)
      :withdrawn => last storage.begin_visit returned none
      :not_saved => any storage.begin_visit failed failure { failure.had_no_effect() }
      :unknown => any storage.begin_visit failed failure { not failure.had_no_effect() }
    }
  }

  // The kiosk is given the visit and the escort that were saved.
  claim if result is some(:assigned(assignment)) {
    last storage.begin_visit(assignment.escort) returned some(assignment.visit)
  }

  escort = try Lobby.escort_for(ticket)
  save = Save.begin(ticket, visitor)
  visit = storage.begin_visit(escort, visitor) catch failure {
    save.end(if failure.had_no_effect() { :not_saved } else { :unknown })
    return :not_saved(failure)
  }

  save.end(if visit is some(id) { :begun(id) } else { :withdrawn })
  :assigned(Assignment { visit: try visit, escort })
}

// ## Noticing that the kiosk has canceled

// Fails with `:closed` if the kiosk has closed its connection, or has sent too much. Any requests
// that it has sent stay buffered.
fn fail_if_canceled(edit connection: listener.Connection) {
  claim if succeeds { connection.buffered_size() < flood_size }

  while Net.peek(connection.socket) is not :quiet and connection.buffered_size() < flood_size {
    connection.fill_buffer()
  }

  if connection.buffered_size() >= flood_size { fail listener.EndReason.closed }
}

// Fails with `:closed` as soon as the kiosk closes its connection.
fn pause(edit connection: listener.Connection, duration: Duration) {
  if connection.wait_for(tasks.Notify.new(), duration, () => false) is :peer_closed {
    fail listener.EndReason.closed
  }

  fail_if_canceled(edit connection)
}
