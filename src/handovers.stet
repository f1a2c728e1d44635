// Keeps offers in step with a handover, since its new escort may have one.
import error
import ./lobby { Lobby }
import ./names { Name }
import ./refusal { Refusal }

// How long a reply waits for the lobby's copy of the roster. That usually comes with the same save,
// but may not come at all if the disk then fails.
const max_lag = 100ms

// However a handover ends, even in a panic, the lobby is told unless it certainly did nothing.
unique type Pending { escort: Name } cleanup Lobby.end_handover(escort)

// Calls `save`, which hands a visit to this escort, and then withdraws any offer that they have.
pub fn carry_out(escort: Name, save: fn() fails Refusal | error.Error) {
  pending = Pending { escort }
  save() catch e {
    did_nothing = match e {
      Refusal(_) => true
      error.Error(failure) => failure.had_no_effect()
    }

    if did_nothing { pending.cancel_cleanup() }
    fail e
  }

  // It's best for the copy to end the offer, since the old escort may then be offered its visitor.
  wait_for_offer_to_go(escort, max_lag)
  Lobby.end_handover(escort)
  pending.cancel_cleanup()
}

fn wait_for_offer_to_go(escort: Name, limit: Duration) {
  id = Lobby.shown_offer(escort) else return
  _ = lobby.on_status_change(escort).wait_until(limit, () => Lobby.shown_offer(escort) != id)
}
