// A kiosk's REQUEST, from start to finish. Its visitor joins the line and waits for their turn, the
// visit is saved, and the kiosk is told. With --accept-within, their turn comes when an escort
// accepts an offer of them.
import error
import tasks
import server/listener
import server/waiters
import ./announcements { Announcement, Announcements }
import ./answers { Acceptances }
import ./callers { Caller }
import ./connections { Connections }
import ./line { Ticket }
import ./lobby { Lobby }
import ./names { Name }
import ./offers { Verdict }
import ./refusal { Refusal }
import ./roster { VisitId, Visitor }
import ./storage

const retry_delay = 1s

// A kiosk that sends this much behind its request has canceled, since its close may be stuck behind
// the rest.
const flood_size = 64 << 10

pub fn request_escort(edit connection: listener.Connection, visitor: Visitor, max_wait: Duration) {
  Assignment { visit, escort, announcement } =
    take wait_for_escort(edit connection, visitor, max_wait)
  unannounced = UnannouncedVisit {
    id: visit,
    kiosk: visitor.kiosk,
    session: tasks.current_unit(),
    announcement: announcement.number,
  }

  // Nothing watched the connection during the save, and a write to a closed one can succeed.
  fail_if_canceled(edit connection)

  Announcements.begin_sending(announcement.number, visit)
  connection.send("OK {Int(visit)} {escort}\n")
  connection.flush()
  unannounced.cancel_cleanup()
}

// ## Waiting in the line

// However a wait ends, even in a panic, its visitor leaves the line.
unique type Place { ticket: Ticket } cleanup leave(ticket)

fn leave(ticket: Ticket) {
  Acceptances.settle(ticket, :withdrawn)
  Lobby.leave(ticket)
}

data Assignment { visit: VisitId, escort: Name, announcement: Announcement }

// Fails with `:closed` if the kiosk cancels first, and with the disk's error if the visit may or
// may not have been saved.
fn wait_for_escort(
  edit connection: listener.Connection,
  visitor: Visitor,
  max_wait: Duration,
) -> Assignment {
  // The visitor takes their own turn, and not someone else's.
  claim before try_to_begin(ticket, served) {
    served == visitor and last Lobby.join(visitor) returned ticket
  }

  // A save that did nothing neither ends the wait nor sends the visitor to the back of the line.
  claim if fails error.Error(failure) { not failure.had_no_effect() }
  claim before try_to_begin(_, _) { Lobby.join.calls.size == 1 and Lobby.leave never called }

  // A visit that may have been saved isn't asked for again, or its visitor could get two escorts.
  claim before try_to_begin(_, _) {
    every try_to_begin returned outcome {
      outcome is none or (outcome is some(:not_saved(failure)) and failure.had_no_effect())
    }
  }

  // A kiosk that's slow to read its earlier replies mustn't hold up the line.
  connection.flush()

  since = Clock.monotonic()
  place = Place { ticket: Lobby.join(visitor, since) }
  deadline = since + max_wait

  loop {
    is_their_turn = wait_for_turn(edit connection, place.ticket, visitor, deadline)
    fail_if_canceled(edit connection)

    outcome = if is_their_turn { try_to_begin(place.ticket, visitor) } else { none }
    match take outcome {
      some(:assigned(assignment)) => return assignment
      some(:not_saved(failure)) if not failure.had_no_effect() => fail failure
      some(:not_saved(failure)) => {
        Log.line("can't save a visit, so its visitor waits: {failure}")

        // The visitor is still in the line, so it's still their turn. An offer's visit is only
        // tried again when its escort accepts again, and that mustn't be kept waiting.
        if not Lobby.makes_offers() {
          pause(edit connection, min(retry_delay, deadline - Clock.monotonic()))
        }
      }
      none => {}
    }

    if Clock.monotonic() >= deadline or listener.is_stopping() or tasks.is_canceled() { break }
  }

  fail if listener.is_stopping() { Refusal.shutting_down } else { Refusal.timed_out }
}

// Returns false if the wait is over, and also when the kiosk sends something, which is left unread.
fn wait_for_turn(
  edit connection: listener.Connection,
  ticket: Ticket,
  visitor: Visitor,
  deadline: MonotonicTime,
) -> Bool {
  socket = connection.socket
  turn = tasks.cancel_when(
    () => waiters.wait_in_queue(
      edit connection,
      [visitor.zones.key()],
      deadline - Clock.monotonic(),
      waiters.WaitOptions { read_ahead_bytes: 0 },
      query => Lobby.answer_waiter(ticket, query),
      _ => some(true),
    ),
    () => _ = Net.wait_for_any([socket], []),
  ) catch :draining {
    none  // That's how a wait in a queue fails when it's canceled.
  }

  Lobby.forget_session(ticket)
  turn else false
}

// ## Saving the visit

type Outcome = assigned(Assignment) | not_saved(error.Error)

// However a save ends, even in a panic, the escort who accepted it is told.
unique type Save { ticket: Ticket } cleanup report_save(ticket, :unknown)

fn Save.end(take self, verdict: Verdict) {
  report_save(@ticket, verdict)
  @cancel_cleanup()
}

fn report_save(ticket: Ticket, verdict: Verdict) {
  Acceptances.settle(ticket, verdict)
  Lobby.end_save(ticket, verdict)
}

// Returns none if the visitor has to go on waiting.
fn try_to_begin(ticket: Ticket, visitor: Visitor) -> Outcome? {
  // A visit is only begun at its visitor's turn.
  claim before storage.begin_visit(escort, served) {
    served == visitor and last Lobby.escort_for(ticket) returned some(escort)
  }

  // The lobby is told just what came of the save.
  claim before Save.end(save, verdict) {
    save.ticket == ticket and match verdict {
      :begun(id) => last storage.begin_visit returned some(id)
      :withdrawn => last storage.begin_visit returned none
      :not_saved => any storage.begin_visit failed failure { failure.had_no_effect() }
      :unknown => any storage.begin_visit failed failure { not failure.had_no_effect() }
    }
  }

  // The kiosk is given the visit and the escort that were saved.
  claim if result is some(:assigned(assignment)) {
    last storage.begin_visit(assignment.escort) returned some(assignment.visit)
  }

  escort = try Lobby.escort_for(ticket)
  save = Save { ticket }
  announcement = announcements.begin(visitor)
  visit = storage.begin_visit(escort, visitor) catch failure {
    save.end(if failure.had_no_effect() { :not_saved } else { :unknown })
    return :not_saved(failure)
  }

  save.end(if visit is some(id) { :begun(id) } else { :withdrawn })
  :assigned(Assignment { visit: try visit, escort, announcement })
}

// ## Noticing that the kiosk has canceled

// Fails with `:closed` if the kiosk has closed its connection, or has sent too much. Any requests
// that it has sent stay buffered.
fn fail_if_canceled(edit connection: listener.Connection) {
  claim if succeeds { connection.buffered_size() < flood_size }

  while Net.peek(connection.socket) is not :quiet and connection.buffered_size() < flood_size {
    connection.fill_buffer()
  }

  if connection.buffered_size() >= flood_size { fail listener.EndReason.closed }
}

// Fails with `:closed` as soon as the kiosk closes its connection.
fn pause(edit connection: listener.Connection, duration: Duration) {
  if connection.wait_for(tasks.Notify.new(), duration, () => false) is :peer_closed {
    fail listener.EndReason.closed
  }

  fail_if_canceled(edit connection)
}

// ## Ending a visit whose kiosk has gone

// A visit that's saved, but that its kiosk hasn't been told of. If the connection ends first, the
// visitor has left, so their escort is freed, unless the kiosk has been shown the visit meanwhile.
unique type UnannouncedVisit { id: VisitId, kiosk: Name, session: tasks.UnitId, announcement: Int }
  cleanup abandon(id, kiosk, session, announcement)

fn abandon(id: VisitId, kiosk: Name, session: tasks.UnitId, announcement: Int) {
  claim before storage.execute(command) {
    command == :end_visit(id, Caller { role: :kiosk, name: kiosk })
      and Announcements.abandon(announcement, id) returned true
  }

  // The visit has ended, by this command or an earlier one, unless there's no time left to try.
  claim after Announcements.abandon(_, _) returned true {
    storage.execute returned _ or storage.execute failed Refusal or has_to_stop returned true
  }

  if not Announcements.abandon(announcement, id) { return }

  // The connection has ended, but a failing disk can keep its session here for a long time.
  Connections.remove(Caller { role: :kiosk, name: kiosk }, session)

  while not try_to_abandon(id, kiosk) and not has_to_stop() { _ = tasks.sleep(retry_delay) }
}

// Returns whether the visit has ended. It's safe to repeat, since no other visit gets its id.
fn try_to_abandon(id: VisitId, kiosk: Name) -> Bool {
  _ = storage.execute(:end_visit(id, Caller { role: :kiosk, name: kiosk })) catch e {
    match e {
      Refusal(_) => return true  // The escort, security or an earlier try has ended it.
      error.Error(failure) => {
        Log.line("can't end visit {Int(id)}, whose visitor has left: {failure}")
        return false
      }
    }
  }

  true
}

fn has_to_stop() -> Bool { listener.is_stopping() or tasks.is_canceled() }
