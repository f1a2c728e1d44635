// Follows each new visit until its kiosk has been told of it. The server ends a visit whose kiosk
// left first, and this makes sure that no visit is both ended so and shown in its kiosk's VISITS.
//
// A panic here would end the server.
must only panic explicitly

import tasks
import ./names { Name }
import ./refusal { Refusal }
import ./roster { Visit, VisitId, Visitor }

const save_settled = tasks.Notify.new()

pub shared port Announcements = Board {
  add,
  begin_sending,
  abandon,
  remove,
  saves_among,
  is_saving,
  show,
}

type Stage =
  | saving(Visitor)     // It isn't yet known whether the kiosk is still there.
  | sending(VisitId)    // It was, and the visit stays unless the reply can't be sent.
  | shown               // The visit stays, whatever becomes of the reply.
  | abandoned(VisitId)  // The server is ending the visit.

// An announcement is known by its number, and those count up.
pub type Board { stages: Map<Int, Stage> = Map(), count: Int = 0 }

pub fn new() -> Board { Board {} }

fn Board.add(edit self, visitor: Visitor) -> Int {
  @count += 1
  @stages[@count] = :saving(visitor)
  @count
}

fn Board.begin_sending(edit self, number: Int, id: VisitId) {
  @stages[number] = :sending(id)
  save_settled.wake_all()
}

// Returns whether the server may end the visit.
fn Board.abandon(edit self, number: Int, id: VisitId) -> Bool {
  claim result == (old @stages.get(number) != :shown)
  claim @stages.get(number) == if result { Stage.abandoned(id) } else { :shown }

  if @stages.get(number) == :shown { return false }
  @stages[number] = :abandoned(id)
  save_settled.wake_all()
  true
}

fn Board.remove(edit self, number: Int) {
  @stages.swap_remove(number)
  save_settled.wake_all()
}

// Returns the saves that may have begun one of these visits.
fn Board.saves_among(self, visits: [(Name, Visit)]) -> List<Int> {
  if @stages.is_empty() { return [] }

  visitors = Set.of(visits.map(((_, visit)) => visit.visitor))
  @stages.filter_map((number, stage) => {
    if stage is :saving(visitor) and visitors.has(visitor) { number } else { none }
  })
}

fn Board.is_saving(self, number: Int) -> Bool { @stages.get(number) is some(:saving(_)) }

// Returns those of a kiosk's visits that it may be shown, which then stay.
pub fn Board.show(edit self, visits: [(Name, Visit)]) -> List<(Name, Visit)> {
  // Just those that the server is ending are left out.
  claim every row in result { visits.has(row) }
  claim every row in visits {
    result.has(row) == not any _, stage in old @stages { stage == :abandoned(row.1.id) }
  }

  // None that's shown is ended because its reply then can't be sent.
  claim every number, stage in old @stages {
    if stage is :sending(id) and any row in result { row.1.id == id } {
      @stages.get(number) == :shown
    }
  }

  ending = Set.of(@stages.filter_map((_, stage) => if stage is :abandoned(id) { id } else { none }))
  listed = Set.of(visits.map(((_, visit)) => visit.id))
  for _, edit stage in @stages {
    if stage is :sending(id) and listed.has(id) { stage = :shown }
  }

  visits.filter(((_, visit)) => not ending.has(visit.id))
}

// Keep this from before a visit's save until its kiosk has been told, or it has been ended.
pub unique type Announcement { pub readonly number: Int } cleanup Announcements.remove(number)

pub fn begin(visitor: Visitor) -> Announcement {
  Announcement { number: Announcements.add(visitor) }
}

// A listing may find a new visit before its own session has looked for the kiosk's close. This
// waits until that's been done.
pub fn wait_for_saves(visits: [(Name, Visit)]) {
  for number in Announcements.saves_among(visits) {
    is_settled = save_settled.wait_until(forever, () => not Announcements.is_saving(number))
    if not is_settled { fail Refusal.shutting_down }
  }
}
