// What each escort's handheld shows, and waking it when that changes.
//
// A panic here would end the server.
must only panic explicitly

import tasks
import ./names { Name }
import ./offers { OfferId, Offers }
import ./roster { Roster, Visit, Visitor }

const status_changed = tasks.Notify.new()

pub fn on_status_change(escort: Name) -> tasks.Notify { status_changed.derive_from_text(escort) }

pub type Status = off_duty | free | on_visit(Visit) | offered(id: OfferId, visitor: Visitor) | away

// Returns what this escort's handheld should show.
pub fn status_of(name: Name, roster: Roster, offers: read Offers?) -> Status {
  claim match result {
    :on_visit(visit) => roster.visit_of(name) == visit
    :off_duty => roster.escorts.get(name)?.is_on_duty != true and roster.visit_of(name) is none
    else => roster.escorts.get(name)?.is_on_duty == true and roster.visit_of(name) is none
  }

  claim if offers is none { result is not :offered(_, _) | :away }

  escort = roster.escorts.get(name) else return :off_duty
  if escort.visit is some(visit) { return :on_visit(visit) }
  if not escort.is_on_duty { return :off_duty }

  current = offers else return :free
  if current.shown_to(name) is some(offer) { return :offered(offer.id, offer.visitor) }
  if current.away.has(name) { :away } else { :free }
}

// A handheld reads its status from here, and is woken just when that changes.
pub type Handhelds { statuses: Map<Name, Status> = Map() }

pub fn Handhelds.new(roster: Roster, offers: read Offers?) -> Handhelds {
  var handhelds = Handhelds {}
  handhelds.update(roster, offers)
  handhelds
}

pub fn Handhelds.shown_to(self, name: Name) -> Status { @statuses.get(name) else :off_duty }

pub spec fn Handhelds.fit(self, roster: Roster, offers: read Offers?) -> Bool {
  every name: Name { @shown_to(name) == status_of(name, roster, offers) }
}

pub fn Handhelds.update(edit self, roster: Roster, offers: read Offers?) {
  claim @fit(roster, offers)

  for name, _ in @statuses {
    if not roster.escorts.has(name) { on_status_change(name).wake_all() }
  }

  @statuses.retain((name, _) => roster.escorts.has(name))
  for name, _ in roster.escorts {
    status = status_of(name, roster, offers)
    if @statuses.get(name) == status { continue }
    @statuses[name] = status
    on_status_change(name).wake_all()
  }
}
