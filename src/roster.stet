// The escorts and their clearances. This is all that's saved, and nothing here waits.
import bytes { Bytes }
import ./names { Name }
import ./refusal { Refusal }
import ./zones { Zones }

const max_escorts = 1_000

pub type Escort { pub readonly clearances: Zones }

pub type Roster { pub readonly escorts: Map<Name, Escort> = Map() }

pub Escort is Bytes
pub Roster is Bytes

pub fn Roster.new() -> Roster { Roster {} }

// Replaces an escort's clearances, and adds the escort if they're new.
pub fn Roster.set_clearances(edit self, name: Name, clearances: Zones) {
  if not @escorts.has(name) and @escorts.size >= max_escorts { fail Refusal.roster_full }
  @escorts[name] = Escort { clearances }
}
