// Carries out an escort's answer to an offer. If another of their connections has accepted it, only
// that save can say whether it's still open, so the answer waits.
import tasks
import ./lobby { Lobby }
import ./names { Name }
import ./offers { Verdict }

unique type PendingAcceptance { session: tasks.UnitId } cleanup Lobby.forget_acceptance(session)

// Waits until the visitor's kiosk has tried to save the visit.
pub fn accept(escort: Name, id: Str) -> Verdict {
  claim before Lobby.accept(name, accepted, _) { name == escort and accepted == id }

  wait_for_save(escort, id)
  pending = PendingAcceptance { session: tasks.current_unit() }
  Lobby.accept(escort, id, pending.session)
  _ = lobby.on_save_end(escort)
    .wait_until(forever, () => Lobby.verdict(pending.session) is not none)
  Lobby.verdict(pending.session) else :unknown  // A shutdown has cut the wait short.
}

pub fn decline(escort: Name, id: Str) {
  wait_for_save(escort, id)
  Lobby.decline(escort, id)
}

fn wait_for_save(escort: Name, id: Str) {
  _ = lobby.on_save_end(escort).wait_until(forever, () => Lobby.accepted_by(escort) != id)
}
