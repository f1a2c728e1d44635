// What becomes of an offer: its escort accepts it, declines it or lets it lapse.
//
// An accepted visit is saved by its kiosk's session, as any other is, so an ACCEPT waits here for
// the verdict. So does any other answer to that offer, since only the save can say whether it's
// still open.
//
// A panic here would end the server.
must only panic explicitly

import tasks
import ./line { Ticket }
import ./lobby { Lobby }
import ./names { Name }
import ./offers { Verdict }

const save_ended = tasks.Notify.new()

fn on_save_end(escort: Name) -> tasks.Notify { save_ended.derive_from_text(escort) }

pub fn accept(escort: Name, id: Str) -> Verdict {
  claim before Lobby.accept(name, accepted) { name == escort and accepted == id }

  wait_for_save(escort, id)
  pending = PendingAcceptance { session: tasks.current_unit() }
  Acceptances.add(pending.session, escort, Lobby.accept(escort, id))
  _ = on_save_end(escort)
    .wait_until(forever, () => Acceptances.verdict(pending.session) is not none)
  Acceptances.verdict(pending.session) else :unknown  // A shutdown has cut the wait short.
}

pub fn decline(escort: Name, id: Str) {
  wait_for_save(escort, id)
  Lobby.decline(escort, id)
}

fn wait_for_save(escort: Name, id: Str) {
  _ = on_save_end(escort).wait_until(forever, () => Lobby.accepted_by(escort) != id)
}

// Lapses each offer when its time is up, until it's canceled.
pub fn lapse_offers() {
  while not tasks.is_canceled() {
    _ = lobby.offers_changed.wait_until(forever, () => Lobby.next_deadline() is not none)

    // Every offer gets as long, so one that's made meanwhile can't be due sooner.
    deadline = Lobby.next_deadline() else continue
    _ = tasks.sleep(deadline - Clock.monotonic())
    Lobby.lapse()
  }
}

// ## The ACCEPTs that are waiting for their replies

pub shared port Acceptances = Register { add, settle, verdict, remove }

data Acceptance { escort: Name, ticket: Ticket, verdict: Verdict? = none }

pub type Register { by_session: Map<tasks.UnitId, Acceptance> = Map() }

unique type PendingAcceptance { session: tasks.UnitId } cleanup Acceptances.remove(session)

pub fn new() -> Register { Register {} }

fn Register.add(edit self, session: tasks.UnitId, escort: Name, ticket: Ticket) {
  @by_session[session] = Acceptance { escort, ticket }
}

// Answers the ACCEPT that's waiting for this visitor's visit, if there is one.
fn Register.settle(edit self, ticket: Ticket, verdict: Verdict) {
  for _, edit acceptance in @by_session {
    if acceptance.ticket == ticket and acceptance.verdict is none {
      acceptance.verdict = verdict
      on_save_end(acceptance.escort).wake_all()
    }
  }
}

fn Register.verdict(self, session: tasks.UnitId) -> Verdict? {
  (try @by_session.get(session)).verdict
}

fn Register.remove(edit self, session: tasks.UnitId) { @by_session.swap_remove(session) }
