// Keeps offers in step with a handover, since its new escort may have one.
import error
import ./lobby { Lobby }
import ./names { Name }
import ./refusal { Refusal }
import ./roster { Visit, VisitId }

// How long a reply waits for the lobby's copy of the roster. That usually comes with the same save,
// but may not come at all if the disk then fails.
const max_lag = 100ms

// However a handover ends, even in a panic, the lobby is told.
unique type Pending { number: Int } cleanup Lobby.end_handover(number, true)

fn Pending.end(take self, may_be_saved: Bool) {
  Lobby.end_handover(@number, may_be_saved)
  @cancel_cleanup()
}

// Calls `save`, which hands the visit to this escort, and then withdraws any offer that they have.
pub fn carry_out(visit: VisitId, escort: Name, save: fn() fails Refusal | error.Error) {
  pending = Pending { number: Lobby.begin_handover(visit, escort) }
  save() catch e {
    pending.end(may_be_saved: e is error.Error(failure) and not failure.had_no_effect())
    fail e
  }

  // It's best for the copy to end the offer, since the old escort may then be offered its visitor.
  wait_for_offer_to_go(escort, max_lag)
  pending.end(may_be_saved: true)

  // Any offer that's left has been accepted, so it lasts until the saved roster has refused it.
  wait_for_offer_to_go(escort, forever)
}

// A listing may find a visit with its new escort before the lobby has heard of that. This waits
// that moment, so that nobody who has been shown the visit is then shown an offer to its escort.
pub fn wait_for_lobby(visits: [(Name, Visit)]) {
  for (escort, visit) in visits {
    for number in Lobby.handovers_of(visit.id, escort) {
      _ = lobby.on_save_end(escort)
        .wait_until(forever, () => not Lobby.handovers_of(visit.id, escort).has(number))
    }
  }
}

fn wait_for_offer_to_go(escort: Name, limit: Duration) {
  id = Lobby.shown_offer(escort) else return
  _ = lobby.on_status_change(escort).wait_until(limit, () => Lobby.shown_offer(escort) != id)
}
