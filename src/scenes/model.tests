// The real main against a plain model of README.md and NOTES.md, one request at a time. After each
// step, every client has to have been told exactly what the model says, and nothing else. The model
// calls none of the server's code.
import sim
import server/scenarios { close, kill, power_loss, send_sigterm, set_disk_fault, start, wait }
import ./clients { Client, sign_in, with_server }

// There are few of each, so that steps often meet.
type Kiosk = north | south
type Escort = ann | bob | cy
type Caller = kiosk(Kiosk) | escort(Escort) | security

table Zones | written: Str       | key: Str     | members: [Str] {
  no_zones  | "-"                | "-"          | []
  labs      | "labs"             | "labs"       | ["labs"]
  suite     | "suite,suite"      | "suite"      | ["suite"]
  both      | "suite,labs,suite" | "labs,suite" | ["labs", "suite"]
}

type Stop = shutdown | kill | power_failure

// A `u8` picks one of the visitors who are waiting, or of the latest visits.
type Step =
  | request(Kiosk, Zones)
  | cancel(u8)
  | end(Caller, u8)
  | check_in(Escort)
  | check_out(Escort)
  | set_clearances(Escort, Zones)
  | take_off_duty(Escort)
  | remove(Escort)
  | hand_over(u8, Escort)
  | wait_two_minutes
  | fill_disk
  | make_room
  | restart(Stop)

type Steps = List<Step> where it.size <= 24

// The other steps take under 110 s in all, so a visitor times out in their second long wait.
const max_wait = "230s"

const callers: List<Caller> = [
  :kiosk(:north),
  :kiosk(:south),
  :escort(:ann),
  :escort(:bob),
  :escort(:cy),
  :security,
]

fn Caller.sign_in(self) -> Client {
  match self {
    :kiosk(kiosk) => sign_in("kiosk/{kiosk.name}")
    :escort(escort) => sign_in("escort/{escort.name}")
    :security => sign_in("security/sam")
  }
}

fn Zones.covers(self, needed: Zones) -> Bool { needed.members.all(zone => @members.has(zone)) }

data Visitor { name: Text, kiosk: Kiosk, zones: Zones, client: Client, minutes: Int = 0 }
data Visit { id: Int, escort: Escort, visitor: Visitor }
data Offer { escort: Escort, visitor: Visitor, id: Text? = none }  // The server chooses the id.

data Entry {
  escort: Escort,
  clearances: Zones,
  is_on_duty: Bool = false,
  is_away: Bool = false,
  declined: List<Text> = [],  // visitors' names, which all differ
}

fn Visitor.row(self) -> Text { "{@kiosk.name} {@zones.key} {@name}" }

fn Caller.sees(self, visitor: Visitor, escort: Escort) -> Bool {
  self == :security or self == :kiosk(visitor.kiosk) or self == :escort(escort)
}

type Model {
  makes_offers: Bool,
  roster: List<Entry> = [],
  line: List<Visitor> = [],
  visits: List<Visit> = [],
  offers: List<Offer> = [],
  offer_ids: List<Text> = [],  // all that there have been
  visitor_count: Int = 0,
  visit_count: Int = 0,
  is_disk_full: Bool = false,
  patience: Duration = 500ms,           // for a reply
  clients: List<Client> = [],           // one for each of `callers`
  watchers: List<(Client, Text)> = [],  // each escort's handheld, and the status that it shows
}

fn Model.connect(edit self) {
  @clients = callers.map(caller => caller.sign_in())
  @watchers = Escort.all.map(escort => {
    handheld = Caller.escort(escort).sign_in()
    expect handheld.send("WATCH") == "OK\n{@status_of(escort)}"
    (handheld, @status_of(escort))
  })
}

fn Model.send(self, caller: Caller, request: Str) -> Text {
  @clients[callers.find(caller) else panic("it's a caller")].send(request, @patience)
}

fn Model.visit_of(self, escort: Escort) -> Visit? {
  @visits.first_where(visit => visit.escort == escort)
}

fn Model.offer_of(self, escort: Escort) -> Offer? {
  @offers.first_where(offer => offer.escort == escort)
}

fn Model.is_free(self, escort: Escort) -> Bool {
  @roster.any(entry => entry.escort == escort and entry.is_on_duty) and @visit_of(escort) is none
}

fn Model.status_of(self, escort: Escort) -> Text {
  if @visit_of(escort) is some(visit) { return "STATUS visit {visit.id} {visit.visitor.row()}" }
  if @offer_of(escort) is some(offer) {
    return "STATUS offer {offer.id else "?"} {offer.visitor.row()}"
  }

  if @roster.any(entry => entry.escort == escort and entry.is_away) { return "STATUS away" }
  if @is_free(escort) { "STATUS free" } else { "STATUS off" }
}

// ## What each request does. These return its reply.

fn Model.set_duty(edit self, escort: Escort, is_on_duty: Bool) -> Text {
  if @is_disk_full { return "ERR unavailable" }
  edit entry = @roster.first_where(each => each.escort == escort) else return "ERR no_such_escort"
  entry.is_on_duty = is_on_duty
  entry.is_away = false
  if is_on_duty { entry.declined.clear() } else { @offers.retain(offer => offer.escort != escort) }
  "OK"
}

fn Model.set_clearances(edit self, escort: Escort, clearances: Zones) -> Text {
  if @is_disk_full { return "ERR unavailable" }
  if @visit_of(escort) is some(visit) and not clearances.covers(visit.visitor.zones) {
    return "ERR on_visit"
  }

  @offers.retain(offer => offer.escort != escort or clearances.covers(offer.visitor.zones))
  match @roster.find_where(entry => entry.escort == escort) {
    some(at) => @roster[at].clearances = clearances
    none => @roster.push(Entry { escort, clearances })
  }

  "OK"
}

fn Model.remove(edit self, escort: Escort) -> Text {
  if @is_disk_full { return "ERR unavailable" }
  if @visit_of(escort) is not none { return "ERR on_visit" }
  at = @roster.find_where(entry => entry.escort == escort) else return "ERR no_such_escort"
  _ = @roster.remove(at)
  @offers.retain(offer => offer.escort != escort)
  "OK"
}

fn Model.end(edit self, id: Int, caller: Caller) -> Text {
  if @is_disk_full { return "ERR unavailable" }
  at = @visits.find_where(visit => visit.id == id and caller.sees(visit.visitor, visit.escort))
  _ = @visits.remove(at else return "ERR no_such_visit")
  "OK"
}

fn Model.hand_over(edit self, id: Int, escort: Escort) -> Text {
  if @is_disk_full { return "ERR unavailable" }
  at = @visits.find_where(visit => visit.id == id) else return "ERR no_such_visit"
  entry = @roster.first_where(each => each.escort == escort) else return "ERR no_such_escort"
  if @visits[at].escort == escort { return "OK" }
  if not @is_free(escort) or not entry.clearances.covers(@visits[at].visitor.zones) {
    return "ERR cannot_take"
  }

  @visits[at].escort = escort
  @offers.retain(offer => offer.escort != escort)
  "OK"
}

fn Model.accept(edit self, escort: Escort, id: Str) -> Text {
  at = @offers.find_where(offer => offer.escort == escort and offer.id == id)
    else return "ERR no_such_offer"
  if @is_disk_full { return "ERR unavailable" }

  visitor = @offers.remove(at).visitor
  @line.retain(other => other.name != visitor.name)
  @visit_count += 1
  @visits.push(Visit { id: @visit_count, escort, visitor })
  expect visitor.client.receive() == "OK {@visit_count} {escort.name}"
  "OK {@visit_count}"
}

fn Model.decline(edit self, escort: Escort, id: Str) -> Text {
  at = @offers.find_where(offer => offer.escort == escort and offer.id == id)
    else return "ERR no_such_offer"
  visitor = @offers.remove(at).visitor
  for edit entry in @roster {
    if entry.escort == escort { entry.declined.push(visitor.name) }
  }

  "OK"
}

fn Model.make_offers(edit self) {
  if not @makes_offers { return }
  for at, visitor in @line {
    if @line[..at].any(earlier => earlier.zones == visitor.zones) { continue }
    if @offers.any(offer => offer.visitor.name == visitor.name) { continue }

    able = @roster.filter(entry => {
      @status_of(entry.escort) == "STATUS free"
        and entry.clearances.covers(visitor.zones)
        and not entry.declined.has(visitor.name)
    })

    chosen = able.min_by(entry => (entry.clearances.members.size, entry.escort.name)) else continue
    @offers.push(Offer { escort: chosen.escort, visitor })
  }
}

// Gives the longest-waiting visitor whom anyone can take the free escort with the fewest
// clearances. While the disk is full, everyone keeps their place.
fn Model.begin_next_visit(edit self) -> Visit? {
  if @is_disk_full or @makes_offers { return none }
  for at, visitor in copy @line {
    able =
      @roster.filter(entry => @is_free(entry.escort) and entry.clearances.covers(visitor.zones))
    chosen = able.min_by(entry => (entry.clearances.members.size, entry.escort.name)) else continue
    @visit_count += 1
    visit = Visit { id: @visit_count, escort: chosen.escort, visitor: @line.remove(at) }
    @visits.push(visit)
    return visit
  }

  none
}

// ## Taking a step in both

fn Model.make_room(edit self) {
  set_disk_fault(:ok)
  @is_disk_full = false
}

fn Model.take_step(edit self, step: Step) {
  @act(step)
  expect_told(@begin_visits())
}

fn Model.begin_visits(edit self) -> List<Visit> {
  var begun = List<Visit>()
  while @begin_next_visit() is some(visit) { begun.push(visit) }

  begun
}

fn expect_told(visits: [Visit]) {
  for visit in visits {
    expect visit.visitor.client.receive() == "OK {visit.id} {visit.escort.name}"
  }
}

fn Model.act(edit self, step: Step) {
  match step {
    :request(kiosk, zones) => {
      @visitor_count += 1
      (name, client) = ("Visitor {@visitor_count}", Caller.kiosk(kiosk).sign_in())
      expect client.send("REQUEST {zones.written} {name}", 1ms) == ""
      @line.push(Visitor { name, kiosk, zones, client })
    }
    :cancel(pick) => if not @line.is_empty() {
      gone = @line.remove(Int(pick) % @line.size)
      close(gone.client.connection)
      @offers.retain(offer => offer.visitor.name != gone.name)
    }
    :end(caller, pick) => {
      id = max(@visit_count - Int(pick) % 3, 0)
      expect @send(caller, "END {id}") == @end(id, caller)
    }
    :check_in(escort) => expect @send(:escort(escort), "CHECKIN") == @set_duty(escort, true)
    :check_out(escort) => expect @send(:escort(escort), "CHECKOUT") == @set_duty(escort, false)
    :take_off_duty(escort) =>
      expect @send(:security, "OFFDUTY {escort.name}") == @set_duty(escort, false)
    :set_clearances(escort, zones) => {
      reply = @send(:security, "CLEARANCES {escort.name} {zones.written}")
      expect reply == @set_clearances(escort, zones)
    }
    :remove(escort) => expect @send(:security, "REMOVE {escort.name}") == @remove(escort)
    :hand_over(pick, escort) => {
      id = max(@visit_count - Int(pick) % 3, 0)
      expect @send(:security, "HANDOVER {id} {escort.name}") == @hand_over(id, escort)
    }
    :wait_two_minutes if @makes_offers => @let_offers_lapse()
    :wait_two_minutes => {
      wait(2m)
      for edit visitor in @line {
        visitor.minutes += 2
        if visitor.minutes == 4 { expect visitor.client.receive() == "ERR timed_out" }
      }

      @line.retain(visitor => visitor.minutes < 4)
    }
    :fill_disk => {
      set_disk_fault(:full, optional: true)
      @is_disk_full = true
    }
    :make_room => if @is_disk_full {
      @make_room()
      wait(1_800ms)  // With the wait for a reply below, that's 2 s.
    }
    :restart(stop) => {
      match stop {
        :shutdown => send_sigterm()
        :kill => kill()
        :power_failure => power_loss()
      }

      @make_room()
      start([])
      @line.clear()
      @offers.clear()
      for edit entry in @roster { entry = Entry { ..entry, is_away: false, declined: [] } }
      @connect()
    }
  }
}

// Waits for long enough that every escort in turn can let an offer lapse.
fn Model.let_offers_lapse(edit self) {
  if @offers.is_empty() { return }
  wait(accept_within * Escort.all.size + 1s)
  while not @offers.is_empty() {
    late = @offers.remove(0).escort
    for edit entry in @roster {
      if entry.escort == late { entry.is_away = true }
    }

    @make_offers()
  }
}

// Answers with the id of an open offer, or else with an id that there has been.
fn Model.answer(edit self, answer: Answer) {
  (escort, id) = match answer.offer {
    :own(pick) if not @offers.is_empty() => {
      offer = @offers[Int(pick) % @offers.size]
      (offer.escort, offer.id else panic("it has been listed"))
    }
    :own(_) => return
    :any(escort, pick) => (escort, @offer_ids.get(@offer_ids.size - 1 - Int(pick) % 4) else "1")
  }

  if answer.accepts {
    expect @send(:escort(escort), "ACCEPT {id}") == @accept(escort, id)
  } else {
    expect @send(:escort(escort), "DECLINE {id}") == @decline(escort, id)
  }
}

// Offers that came of one step may be in any order, but each has to have an id that's new.
fn Model.learn_offer_ids(edit self) {
  for row in @send(:security, "OFFERS").lines()[1..] {
    [id, escort, ..] = row.words().list() else panic("{row} isn't an offer")
    at = @offers.find_where(offer => offer.escort.name == escort and offer.id is none) else continue
    expect not @offer_ids.has(id)
    @offer_ids.push(id)
    offer = @offers.remove(at)
    @offers.push(Offer { ..offer, id })
  }
}

fn listing(rows: [Text]) -> Text { (["OK {rows.size}"] + rows).join("\n") }

fn Model.offers_for(self, caller: Caller) -> Text {
  own = @offers.filter(offer => caller.sees(offer.visitor, offer.escort))
  listing(own.map(offer => "{offer.id else "?"} {offer.escort.name} {offer.visitor.row()}"))
}

fn Model.check_what_clients_see(edit self) {
  roster = @roster.map(entry => {
    duty = if entry.is_away { "away" } else if entry.is_on_duty { "on" } else { "off" }
    "{entry.escort.name} {duty} {entry.clearances.key}"
  })

  expect @send(:security, "ROSTER") == listing(roster.sorted())

  waiting = @send(:security, "WAITING").lines()[1..].map(row => Text(row.cut(' ').1 else ""))
  expect waiting == @line.map(visitor => visitor.row())
  for visitor in @line { expect visitor.client.receive(timeout: 1ms) == "" }

  for caller in callers {
    own = @visits.filter(visit => caller.sees(visit.visitor, visit.escort))
    rows = own.map(visit => "{visit.id} {visit.escort.name} {visit.visitor.row()}")
    expect @send(caller, "VISITS\nOFFERS") == "{listing(rows)}\n{@offers_for(caller)}"
  }

  for at, escort in Escort.all {
    (handheld, shown) = copy @watchers[at]
    status = @status_of(escort)
    notices = handheld.receive(timeout: 1ms)

    // An escort who goes straight to a visit or an offer may be shown as free for a moment first.
    // One who has gone away may have been shown the offer that lapsed.
    is_called = if @makes_offers {
      @offer_of(escort) is not none
    } else {
      @visit_of(escort) is not none
    }

    was_offered = notices.lines() is [offer, "STATUS away"] and offer.starts_with("STATUS offer ")
    expect notices == (if status == shown { "" } else { status })
      or (status != shown and is_called and notices == "STATUS free\n{status}")
      or (shown == "STATUS free" and status == "STATUS away" and was_offered)
    @watchers[at].1 = status
  }
}

fn check_against_model(steps: [Step]) {
  with_server(flags: ["--max-wait", max_wait], () => {
    var model = Model { makes_offers: false }
    model.connect()

    for step in steps {
      model.take_step(step)
      model.check_what_clients_see()
    }
  })
}

// Random steps would seldom get as far as a busy lobby by themselves.
const check_ins: List<Step> = [
  :set_clearances(:ann, :both),
  :set_clearances(:bob, :labs),
  :check_in(:ann),
  :check_in(:bob),
]

const arrivals: List<Step> = [
  :request(:north, :labs),
  :request(:south, :suite),
  :request(:south, :both),
  :request(:north, :labs),
]

test "the server agrees with a plain model" (steps: Steps) with scenarios {
  check_against_model(check_ins + arrivals + steps)
}

type FewSteps = List<Step> where it.size <= 10

test "the server agrees with the model when visitors wait for a full disk" (steps: FewSteps)
    with scenarios {
  check_against_model(check_ins + [Step.fill_disk] + arrivals + steps + [Step.make_room])
}

// ## With offers

// That's longer than all of the other steps take, so offers only lapse in a long wait.
const accept_within = 2m

type OfferPick = own(u8) | any(Escort, u8)
data Answer { offer: OfferPick, accepts: Bool }
type Move = step(Step) | answer(Answer)
type Moves = List<Move> where it.size <= 24

fn Model.play(edit self, move: Move) {
  match move {
    :step(step) => @act(step)
    :answer(answer) => @answer(answer)
  }
}

// No wait times out here, since the model doesn't know when that would be among the lapses.
fn check_offers_against_model(steps: [Step], moves: [Move]) {
  with_server(flags: ["--accept-within", "{accept_within}", "--max-wait", "24h"], () => {
    var model = Model { makes_offers: true }
    model.connect()

    for move in steps.map(step => Move.step(step)) + moves {
      model.play(move)
      model.make_offers()
      model.learn_offer_ids()
      model.check_what_clients_see()
    }
  })
}

test "the server agrees with the model when it makes offers" (moves: Moves) with scenarios {
  check_offers_against_model(check_ins + arrivals, moves)
}

test "the server agrees with the model when an escort is spare" (moves: Moves) with scenarios {
  spare: List<Step> = [:set_clearances(:cy, :both), :check_in(:cy)]
  check_offers_against_model(
    check_ins + spare + [Step.request(:north, :labs), :request(:south, :labs)],
    moves,
  )
}

// ## With handovers

// Random steps seldom name both a visit that's under way and an escort who can take it.
type Relief = hand_over(u8, Escort) | other(Move)
type Reliefs = List<Relief> where it.size <= 12

fn Relief.move(self) -> Move {
  match self {
    :hand_over(pick, escort) => :step(:hand_over(pick % 2, escort))
    :other(move) => move
  }
}

// Bob is asked for first. Ann and Cy could both relieve him, until one is given the next visitor.
const before_relief: List<Step> = [
  :set_clearances(:cy, :both),
  :check_in(:cy),
  :request(:north, :labs),
  :request(:south, :suite),
]

test "the server agrees with the model when visits are handed over" (reliefs: Reliefs)
    with scenarios {
  steps = reliefs.filter_map(relief => if relief.move() is :step(step) { step } else { none })
  check_against_model(check_ins + before_relief + steps)
}

test "the server agrees with the model when visits are handed over among offers" (reliefs: Reliefs)
    with scenarios {
  acceptance = Move.answer(Answer { offer: :own(0), accepts: true })
  moves = [acceptance] + reliefs.map(relief => relief.move())
  check_offers_against_model(check_ins + before_relief, moves)
}

// ## With no pause after a change's OK

// A move that asks for a change to the saved roster.
type Change = Move where is_change(it)

fn is_change(move: Move) -> Bool {
  match move {
    :answer(answer) => answer.accepts and answer.offer is :own(_)
    :step(step) => step is :end(_, _)
      | :check_in(_)
      | :check_out(_)
      | :set_clearances(_, _)
      | :take_off_duty(_)
      | :remove(_)
      | :hand_over(_, _)
  }
}

data Rush { change: Change, newcomer: Zones }
type Rushes = List<Rush> where it.size <= 8

// Sue's requests are refused, but each takes a save. All that follows the change's reply is asked
// before another save has ended.
fn Model.rush(edit self, rush: Rush, sue: Client) {
  set_disk_fault(:slow(2s))
  expect sue.send(List.filled(4, "REMOVE nobody").join("\n"), 100ms) == ""
  @play(rush.change)

  @make_offers()
  @learn_offer_ids()
  expect @send(:security, "OFFERS") == @offers_for(:security)
  for at, escort in Escort.all {
    handheld = Caller.escort(escort).sign_in()
    expect handheld.send("WATCH") == "OK\n{@status_of(escort)}"
    close(handheld.connection)
    _ = @watchers[at].0.receive(timeout: 1ms)
    @watchers[at].1 = @status_of(escort)
  }

  for_earlier = @begin_visits()
  @act(:request(:north, rush.newcomer))
  set_disk_fault(:ok)
  expect sue.receive(timeout: 10s) == List.filled(4, "ERR no_such_escort").join("\n")
  wait(3s)
  expect_told(for_earlier + @begin_visits())
  @make_offers()
  @learn_offer_ids()
  @check_what_clients_see()
}

test "on a busy disk, each choice, status and listing counts every change that has its OK" (
  rushes: Rushes,
) with scenarios {
  makes_offers = each(false, true)
  flags: List<Str> = if makes_offers { ["--accept-within", "1h"] } else { [] }
  with_server(flags, () => {
    var model = Model { makes_offers, patience: 10s }
    model.connect()
    for step in check_ins + before_relief {
      model.take_step(step)
      model.make_offers()
      model.learn_offer_ids()
    }

    sue = sign_in("security/sue")
    simulate(only: [], () => {
      sim.set_max_delay(0s)
      for rush in rushes { model.rush(rush, sue) }
    })
  })
}
