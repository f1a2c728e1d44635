// Counts each caller's signed-in connections, so that one caller can't take them all.
//
// A panic here would end the server.
must only panic explicitly

import tasks
import ./callers { Caller }
import ./refusal { Refusal }

pub type Limit = Int where 1 <= it

pub shared port Connections = Register { add, remove }

// A connection is known by the session that serves it.
pub type Register { limit: Limit, sessions: Map<Caller, Set<tasks.UnitId>> = Map() }
  claim every _, sessions in @sessions { sessions.size <= @limit }
  claim every method { @limit == old @limit }

pub fn new(limit: Limit) -> Register {
  claim result.limit == limit and result.sessions.is_empty()

  Register { limit }
}

spec fn Register.has(self, caller: Caller, session: tasks.UnitId) -> Bool {
  @sessions.get(caller) is some(sessions) and sessions.has(session)
}

fn Register.add(edit self, caller: Caller, session: tasks.UnitId) fails Refusal {
  // Only a caller's own connections can get them refused, and only if they have all that they may.
  claim fails == (old @sessions.get(caller)?.size == @limit)
  claim every other: Caller, other_session: tasks.UnitId {
    @has(other, other_session)
      == ((old self).has(other, other_session)
        or (succeeds and other == caller and other_session == session))
  }

  edit sessions = @sessions.get_or_insert(caller, Set())
  if sessions.size >= @limit { fail Refusal.too_many_connections }
  sessions.add(session)
}

// It's safe to repeat, as a cleanup has to be.
fn Register.remove(edit self, caller: Caller, session: tasks.UnitId) {
  claim every other: Caller, other_session: tasks.UnitId {
    @has(other, other_session)
      == ((old self).has(other, other_session) and (other != caller or other_session != session))
  }

  edit sessions = @sessions.get(caller) else return
  sessions.swap_remove(session)
}

// However a session ends, even in a panic, its connection stops counting.
pub unique type Admission { pub readonly caller: Caller, session: tasks.UnitId }
  cleanup Connections.remove(caller, session)

// Counts this session's connection for as long as the result is kept.
pub fn admit(caller: Caller) -> Admission {
  claim if succeeds {
    result.caller == caller and last Connections.add(caller, result.session) returned _
  }

  session = tasks.current_unit()
  Connections.add(caller, session)
  Admission { caller, session }
}
