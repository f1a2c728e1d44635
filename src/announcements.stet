// Follows each new visit until its kiosk has been told of it, and ends a visit whose kiosk left
// first. No visit is both ended so and shown in its kiosk's VISITS.
//
// A panic here would end the server.
must only panic explicitly

import error
import tasks
import server/listener
import ./callers { Caller }
import ./names { Name }
import ./refusal { Refusal }
import ./roster { Visit, VisitId, Visitor }
import ./storage

const retry_delay = 1s

const save_settled = tasks.Notify.new()

pub shared port Announcements = Board {
  begin_save,
  end_save,
  begin_sending,
  abandon,
  remove,
  saves_among,
  is_unsettled,
  show,
}

type Stage =
  | saving
  | saved(VisitId)      // It isn't yet known whether the kiosk is still there.
  | sending(VisitId)    // It was, and the visit stays unless the reply can't be sent.
  | shown               // The visit stays, whatever becomes of the reply.
  | abandoned(VisitId)  // The server is ending the visit.

// A session makes one request at a time, so the number only has to tell its saves apart.
pub data Save { session: tasks.UnitId, number: Int }

data Announcement { save_number: Int, visitor: Visitor, stage: Stage = :saving }

pub type Board { by_session: Map<tasks.UnitId, Announcement> = Map(), save_count: Int = 0 }

pub fn new() -> Board { Board {} }

// ## Telling the kiosk

fn Board.begin_save(edit self, session: tasks.UnitId, visitor: Visitor) {
  @save_count += 1
  @by_session[session] = Announcement { save_number: @save_count, visitor }
}

// `visit` is none unless one has certainly begun.
fn Board.end_save(edit self, session: tasks.UnitId, visit: VisitId?) {
  if visit is some(id) { @advance(session, :saved(id)) } else { @remove(session) }
}

fn Board.begin_sending(edit self, session: tasks.UnitId, id: VisitId) {
  @advance(session, :sending(id))
  save_settled.wake_all()
}

fn Board.advance(edit self, session: tasks.UnitId, stage: Stage) {
  edit announcement = @by_session.get(session) else panic("the session has begun a save")
  announcement.stage = stage
}

fn Board.remove(edit self, session: tasks.UnitId) {
  if @by_session.swap_remove(session) is not none { save_settled.wake_all() }
}

// ## Ending a visit whose kiosk has gone

// A session keeps this for as long as it lasts. If it ends with a visit that its kiosk hasn't been
// told of or shown, the visitor has left, so their escort is freed.
pub unique type Follower { session: tasks.UnitId } cleanup end_unannounced_visit(session)

pub fn follow_session() -> Follower { Follower { session: tasks.current_unit() } }

// Returns the visit that the server has to end, if this session has left one.
fn Board.abandon(edit self, session: tasks.UnitId) -> Visit? {
  claim match old @by_session.get(session) {
    some(was) if was.stage is :saved(id) | :sending(id) | :abandoned(id) => result
        == Visit { id, visitor: was.visitor }
      and @by_session.get(session)?.stage == :abandoned(id)
    else => result is none and @by_session.get(session) == old @by_session.get(session)
  }

  edit announcement = try @by_session.get(session)
  :saved(id) | :sending(id) | :abandoned(id) = copy announcement.stage else return none
  announcement.stage = :abandoned(id)
  save_settled.wake_all()
  Visit { id, visitor: announcement.visitor }
}

fn end_unannounced_visit(session: tasks.UnitId) {
  claim before storage.execute(command) {
    last Announcements.abandon(session) returned some(visit)
      and command == :end_visit(visit.id, Caller { role: :kiosk, name: visit.visitor.kiosk })
  }

  // The visit has ended, by this command or an earlier one, unless there's no time left to try.
  claim after Announcements.abandon(_) returned some(_) {
    storage.execute returned _ or storage.execute failed Refusal or has_to_stop returned true
  }

  if Announcements.abandon(session) is some(visit) {
    while not try_to_end(visit) and not has_to_stop() { _ = tasks.sleep(retry_delay) }
  }

  Announcements.remove(session)
}

// Returns whether the visit has ended. It's safe to repeat, since no other visit gets its id.
fn try_to_end(visit: Visit) -> Bool {
  kiosk = Caller { role: :kiosk, name: visit.visitor.kiosk }
  _ = storage.execute(:end_visit(visit.id, kiosk)) catch e {
    match e {
      Refusal(_) => return true  // The escort, security or an earlier try has ended it.
      error.Error(failure) => {
        Log.line("can't end visit {Int(visit.id)}, whose visitor has left: {failure}")
        return false
      }
    }
  }

  true
}

fn has_to_stop() -> Bool { listener.is_stopping() or tasks.is_canceled() }

// ## A kiosk's VISITS

// A listing may find a new visit before its own session has looked for the kiosk's close. This
// waits until that's been done.
pub fn wait_for_saves(visits: [(Name, Visit)]) {
  for save in Announcements.saves_among(visits) {
    is_settled = save_settled.wait_until(forever, () => not Announcements.is_unsettled(save))
    if not is_settled { fail Refusal.shutting_down }
  }
}

// Returns the saves that may have begun one of these visits.
fn Board.saves_among(self, visits: [(Name, Visit)]) -> List<Save> {
  if @by_session.is_empty() { return [] }

  visitors = Set.of(visits.map(((_, visit)) => visit.visitor))
  @by_session.filter_map((session, announcement) => {
    save = Save { session, number: announcement.save_number }
    if @is_unsettled(save) and visitors.has(announcement.visitor) { save } else { none }
  })
}

fn Board.is_unsettled(self, save: Save) -> Bool {
  announcement = @by_session.get(save.session) else return false
  announcement.save_number == save.number and announcement.stage is :saving | :saved(_)
}

// Returns those of a kiosk's visits that it may be shown, which then stay.
pub fn Board.show(edit self, visits: [(Name, Visit)]) -> List<(Name, Visit)> {
  // Just those that the server is ending are left out.
  claim every row in result { visits.has(row) }
  claim every row in visits {
    result.has(row) == not any _, was in old @by_session { was.stage == :abandoned(row.1.id) }
  }

  // None that's shown is ended because its reply then can't be sent.
  claim every session, was in old @by_session {
    if was.stage is :sending(id) and any row in result { row.1.id == id } {
      @by_session.get(session)?.stage == :shown
    }
  }

  ending = Set.of(@by_session.filter_map((_, announcement) => {
    if announcement.stage is :abandoned(id) { id } else { none }
  }))

  listed = Set.of(visits.map(((_, visit)) => visit.id))
  for _, edit announcement in @by_session {
    if announcement.stage is :sending(id) and listed.has(id) { announcement.stage = :shown }
  }

  visits.filter(((_, visit)) => not ending.has(visit.id))
}
