// The escorts, their clearances and who is on duty. This is all that's saved, and nothing here
// waits.
import bytes { Bytes }
import ./names { Name }
import ./refusal { Refusal }
import ./zones { Zones }

const max_escorts = 1_000

pub type Escort { pub readonly clearances: Zones, pub readonly is_on_duty: Bool = false }

pub type Roster { pub readonly escorts: Map<Name, Escort> = Map() }

pub Escort is Bytes
pub Roster is Bytes

pub fn Roster.new() -> Roster { Roster {} }

// Replaces an escort's clearances, and adds the escort if they're new. A new escort is off duty.
pub fn Roster.set_clearances(edit self, name: Name, clearances: Zones) {
  if edit @escorts.get(name) is some(escort) {
    escort.clearances = clearances
  } else {
    if @escorts.size >= max_escorts { fail Refusal.roster_full }
    @escorts[name] = Escort { clearances }
  }
}

pub fn Roster.set_duty(edit self, name: Name, is_on_duty: Bool) {
  edit escort = @escorts.get(name) else fail Refusal.no_such_escort
  escort.is_on_duty = is_on_duty
}

pub fn Roster.remove(edit self, name: Name) {
  if not @escorts.has(name) { fail Refusal.no_such_escort }
  @escorts.swap_remove(name)
}
