// The real main against a plain model of README.md and NOTES.md, one request at a time. After each
// step, every client has to have been told exactly what the model says, and nothing else. The model
// calls none of the server's code.
import server/scenarios { close, kill, power_loss, send_sigterm, set_disk_fault, start, wait }
import ./clients { Client, sign_in, with_server }

// There are few of each, so that steps often meet.
type Kiosk = north | south
type Escort = ann | bob | cy
type Caller = kiosk(Kiosk) | escort(Escort) | security

table Zones | written: Str       | key: Str     | members: [Str] {
  no_zones  | "-"                | "-"          | []
  labs      | "labs"             | "labs"       | ["labs"]
  suite     | "suite,suite"      | "suite"      | ["suite"]
  both      | "suite,labs,suite" | "labs,suite" | ["labs", "suite"]
}

type Stop = shutdown | kill | power_failure

// A `u8` picks one of the visitors who are waiting, or of the latest visits.
type Step =
  | request(Kiosk, Zones)
  | cancel(u8)
  | end(Caller, u8)
  | check_in(Escort)
  | check_out(Escort)
  | set_clearances(Escort, Zones)
  | take_off_duty(Escort)
  | remove(Escort)
  | wait_two_minutes
  | fill_disk
  | make_room
  | restart(Stop)

type Steps = List<Step> where it.size <= 24

// The other steps take under 110 s in all, so a visitor times out in their second long wait.
const max_wait = "230s"

const callers: List<Caller> = [
  :kiosk(:north),
  :kiosk(:south),
  :escort(:ann),
  :escort(:bob),
  :escort(:cy),
  :security,
]

fn Caller.sign_in(self) -> Client {
  match self {
    :kiosk(kiosk) => sign_in("kiosk/{kiosk.name}")
    :escort(escort) => sign_in("escort/{escort.name}")
    :security => sign_in("security/sam")
  }
}

fn Zones.covers(self, needed: Zones) -> Bool { needed.members.all(zone => @members.has(zone)) }

data Visitor { name: Text, kiosk: Kiosk, zones: Zones, client: Client, minutes: Int = 0 }
data Visit { id: Int, escort: Escort, visitor: Visitor }
data Entry { escort: Escort, clearances: Zones, is_on_duty: Bool = false }

fn Visitor.row(self) -> Text { "{@kiosk.name} {@zones.key} {@name}" }

fn Visit.concerns(self, caller: Caller) -> Bool {
  caller == :security or caller == :kiosk(@visitor.kiosk) or caller == :escort(@escort)
}

type Model {
  roster: List<Entry> = [],
  line: List<Visitor> = [],
  visits: List<Visit> = [],
  visitor_count: Int = 0,
  visit_count: Int = 0,
  is_disk_full: Bool = false,
  clients: List<Client> = [],           // one for each of `callers`
  watchers: List<(Client, Text)> = [],  // each escort's handheld, and the status that it shows
}

fn Model.connect(edit self) {
  @clients = callers.map(caller => caller.sign_in())
  @watchers = Escort.all.map(escort => {
    handheld = Caller.escort(escort).sign_in()
    expect handheld.send("WATCH") == "OK\n{@status_of(escort)}"
    (handheld, @status_of(escort))
  })
}

fn Model.send(self, caller: Caller, request: Str) -> Text {
  @clients[callers.find(caller) else panic("it's a caller")].send(request)
}

fn Model.visit_of(self, escort: Escort) -> Visit? {
  @visits.first_where(visit => visit.escort == escort)
}

fn Model.is_free(self, escort: Escort) -> Bool {
  @roster.any(entry => entry.escort == escort and entry.is_on_duty) and @visit_of(escort) is none
}

fn Model.status_of(self, escort: Escort) -> Text {
  if @visit_of(escort) is some(visit) { return "STATUS visit {visit.id} {visit.visitor.row()}" }
  if @is_free(escort) { "STATUS free" } else { "STATUS off" }
}

// ## What each request does. These return its reply.

fn Model.set_duty(edit self, escort: Escort, is_on_duty: Bool) -> Text {
  if @is_disk_full { return "ERR unavailable" }
  edit entry = @roster.first_where(each => each.escort == escort) else return "ERR no_such_escort"
  entry.is_on_duty = is_on_duty
  "OK"
}

fn Model.set_clearances(edit self, escort: Escort, clearances: Zones) -> Text {
  if @is_disk_full { return "ERR unavailable" }
  if @visit_of(escort) is some(visit) and not clearances.covers(visit.visitor.zones) {
    return "ERR on_visit"
  }

  match @roster.find_where(entry => entry.escort == escort) {
    some(at) => @roster[at].clearances = clearances
    none => @roster.push(Entry { escort, clearances })
  }

  "OK"
}

fn Model.remove(edit self, escort: Escort) -> Text {
  if @is_disk_full { return "ERR unavailable" }
  if @visit_of(escort) is not none { return "ERR on_visit" }
  at = @roster.find_where(entry => entry.escort == escort) else return "ERR no_such_escort"
  _ = @roster.remove(at)
  "OK"
}

fn Model.end(edit self, id: Int, caller: Caller) -> Text {
  if @is_disk_full { return "ERR unavailable" }
  at = @visits.find_where(visit => visit.id == id and visit.concerns(caller))
  _ = @visits.remove(at else return "ERR no_such_visit")
  "OK"
}

// Gives the longest-waiting visitor whom anyone can take the free escort with the fewest
// clearances. While the disk is full, everyone keeps their place.
fn Model.begin_next_visit(edit self) -> Visit? {
  if @is_disk_full { return none }
  for at, visitor in copy @line {
    able =
      @roster.filter(entry => @is_free(entry.escort) and entry.clearances.covers(visitor.zones))
    chosen = able.min_by(entry => (entry.clearances.members.size, entry.escort.name)) else continue
    @visit_count += 1
    visit = Visit { id: @visit_count, escort: chosen.escort, visitor: @line.remove(at) }
    @visits.push(visit)
    return visit
  }

  none
}

// ## Taking a step in both

fn Model.make_room(edit self) {
  set_disk_fault(:ok)
  @is_disk_full = false
}

fn Model.take_step(edit self, step: Step) {
  match step {
    :request(kiosk, zones) => {
      @visitor_count += 1
      (name, client) = ("Visitor {@visitor_count}", Caller.kiosk(kiosk).sign_in())
      expect client.send("REQUEST {zones.written} {name}", 1ms) == ""
      @line.push(Visitor { name, kiosk, zones, client })
    }
    :cancel(pick) => if not @line.is_empty() {
      close(@line.remove(Int(pick) % @line.size).client.connection)
    }
    :end(caller, pick) => {
      id = max(@visit_count - Int(pick) % 3, 0)
      expect @send(caller, "END {id}") == @end(id, caller)
    }
    :check_in(escort) => expect @send(:escort(escort), "CHECKIN") == @set_duty(escort, true)
    :check_out(escort) => expect @send(:escort(escort), "CHECKOUT") == @set_duty(escort, false)
    :take_off_duty(escort) =>
      expect @send(:security, "OFFDUTY {escort.name}") == @set_duty(escort, false)
    :set_clearances(escort, zones) => {
      reply = @send(:security, "CLEARANCES {escort.name} {zones.written}")
      expect reply == @set_clearances(escort, zones)
    }
    :remove(escort) => expect @send(:security, "REMOVE {escort.name}") == @remove(escort)
    :wait_two_minutes => {
      wait(2m)
      for edit visitor in @line {
        visitor.minutes += 2
        if visitor.minutes == 4 { expect visitor.client.receive() == "ERR timed_out" }
      }

      @line.retain(visitor => visitor.minutes < 4)
    }
    :fill_disk => {
      set_disk_fault(:full, optional: true)
      @is_disk_full = true
    }
    :make_room => if @is_disk_full {
      @make_room()
      wait(1_800ms)  // With the wait for a reply below, that's 2 s.
    }
    :restart(stop) => {
      match stop {
        :shutdown => send_sigterm()
        :kill => kill()
        :power_failure => power_loss()
      }

      @make_room()
      start([])
      @line.clear()
      @connect()
    }
  }

  while @begin_next_visit() is some(visit) {
    expect visit.visitor.client.receive() == "OK {visit.id} {visit.escort.name}"
  }
}

fn listing(rows: [Text]) -> Text { (["OK {rows.size}"] + rows).join("\n") }

fn Model.check_what_clients_see(edit self) {
  roster = @roster.map(entry => {
    "{entry.escort.name} {if entry.is_on_duty { "on" } else { "off" }} {entry.clearances.key}"
  })

  expect @send(:security, "ROSTER") == listing(roster.sorted())

  waiting = @send(:security, "WAITING").lines()[1..].map(row => Text(row.cut(' ').1 else ""))
  expect waiting == @line.map(visitor => visitor.row())
  for visitor in @line { expect visitor.client.receive(timeout: 1ms) == "" }

  for caller in callers {
    own = @visits.filter(visit => visit.concerns(caller))
    rows = own.map(visit => "{visit.id} {visit.escort.name} {visit.visitor.row()}")
    expect @send(caller, "VISITS") == listing(rows)
  }

  for at, escort in Escort.all {
    (handheld, shown) = copy @watchers[at]
    status = @status_of(escort)
    notices = handheld.receive(timeout: 1ms)

    // An escort who goes straight to a visit may be shown as free for a moment first.
    expect notices == (if status == shown { "" } else { status })
      or (status != shown and @visit_of(escort) is not none and notices == "STATUS free\n{status}")
    @watchers[at].1 = status
  }
}

fn check_against_model(steps: [Step]) {
  with_server(flags: ["--max-wait", max_wait], () => {
    var model = Model {}
    model.connect()

    for step in steps {
      model.take_step(step)
      model.check_what_clients_see()
    }
  })
}

// Random steps would seldom get as far as a busy lobby by themselves.
const check_ins: List<Step> = [
  :set_clearances(:ann, :both),
  :set_clearances(:bob, :labs),
  :check_in(:ann),
  :check_in(:bob),
]

const arrivals: List<Step> = [
  :request(:north, :labs),
  :request(:south, :suite),
  :request(:south, :both),
  :request(:north, :labs),
]

test "the server agrees with a plain model" (steps: Steps) with scenarios {
  check_against_model(check_ins + arrivals + steps)
}

type FewSteps = List<Step> where it.size <= 10

test "the server agrees with the model when visitors wait for a full disk" (steps: FewSteps)
    with scenarios {
  check_against_model(check_ins + [Step.fill_disk] + arrivals + steps + [Step.make_room])
}
