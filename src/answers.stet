// Carries out an escort's answer to an offer.
import tasks
import ./lobby { Lobby }
import ./names { Name }
import ./offers { Verdict }

unique type PendingAcceptance { session: tasks.UnitId } cleanup Lobby.forget_acceptance(session)

// Waits until the visitor's kiosk has tried to save the visit.
pub fn accept(escort: Name, id: Str) -> Verdict {
  wait_for_earlier_save(escort, id)
  pending = PendingAcceptance { session: tasks.current_unit() }
  Lobby.accept(escort, id, pending.session)
  _ = lobby.on_save_end(escort)
    .wait_until(forever, () => Lobby.verdict(pending.session) is not none)
  Lobby.verdict(pending.session) else :unknown  // A shutdown has cut the wait short.
}

pub fn decline(escort: Name, id: Str) {
  wait_for_earlier_save(escort, id)
  Lobby.decline(escort, id)
}

// If another of the escort's connections has accepted, only its save can say whether the offer is
// still open.
fn wait_for_earlier_save(escort: Name, id: Str) {
  _ = lobby.on_save_end(escort).wait_until(forever, () => not Lobby.is_being_saved(escort, id))
}
