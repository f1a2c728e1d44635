// Kiosks, escorts and security acting at the same time. These tests only know what clients are
// told, and call none of the server's code.
import concurrency_check { Call, Timing }
import sim
import tasks
import server/scenarios { close }
import ./clients { Client, check_in, sign_in, waiting_for, with_server }

fn words_of(reply: Str) -> List<Text> { reply.words().map(word => Text(word)) }

// ## Some order of the calls explains every reply

type Step =
  | arrive(visitor: Int, zones: Text)
  | leave_line(visitor: Int)
  | end(visit: Text)
  | set_clearances(escort: Text, zones: Text)
  | set_duty(escort: Text, is_on_duty: Bool)
  | remove(escort: Text)
  | give_up(visitor: Int)  // by a close or a timeout
  | begin_closing(visitor: Int, zones: Text)
  | finish_closing(visitor: Int)
  | hand_over(visit: Text, escort: Text)
  | end_own(visit: Text, escort: Text)  // by an escort who may not have it

data Model {
  clearances: Map<Text, Set<Text>>,
  line: List<(Int, Set<Text>)> = [],
  visits: Map<Text, (Text, Set<Text>)> = Map(),  // each visit's escort and zones, by its id
  off_duty: Set<Text> = Set(),
  used_ids: Set<Text> = Set(),
  closing: Map<Int, Set<Text>> = Map(),  // the zones of each visitor whose kiosk is closing
}

fn set_of(zones: Str) -> Set<Text> { Set.of(zones.split(',').map(zone => Text(zone))) }

fn Model.can_take(self, escort: Str, zones: Set<Text>) -> Bool {
  @is_cleared(escort, zones) and not @off_duty.has(escort) and not @is_on_visit(escort)
}

fn Model.is_cleared(self, escort: Str, zones: Set<Text>) -> Bool {
  @clearances.get(escort)?.has_all(zones) else false
}

fn Model.is_on_visit(self, escort: Str) -> Bool { @visits.any((_, visit) => visit.0 == escort) }

// A visit may be begun for a kiosk that's closing. It's ended at once, but security may run into
// it.
fn Model.may_be_on_abandoned_visit(self, escort: Str) -> Bool {
  @closing.any((_, zones) => @is_cleared(escort, zones))
}

fn Model.fits(edit self, call: Call<Step, List<Text>>) -> Bool {
  reply = call.result else return false
  match call.request {
    :arrive(visitor, zones) => {
      @line.push((visitor, set_of(zones)))
      true
    }
    :leave_line(visitor) => {
      at = @line.find_where(waiter => waiter.0 == visitor) else return false
      (_, zones) = @line.remove(at)
      ["OK", id, escort] = reply else return false
      is_first = not @line[..at].any(waiter => waiter.1 == zones)
      is_allowed = is_first and @can_take(escort, zones) and @used_ids.add(id)
      @visits[id] = (escort, zones)
      is_allowed
    }
    :end(id) => reply
      == if @visits.swap_remove(id) is none { ["ERR", "no_such_visit"] } else { ["OK"] }
    :set_clearances(escort, zones) => {
      if @visits.any((_, visit) => visit.0 == escort and not set_of(zones).has_all(visit.1)) {
        return reply == ["ERR", "on_visit"]
      }

      if reply == ["ERR", "on_visit"] { return @may_be_on_abandoned_visit(escort) }
      if not @clearances.has(escort) { @off_duty.add(escort) }
      @clearances[escort] = set_of(zones)
      reply == ["OK"]
    }
    :set_duty(escort, is_on_duty) => {
      if not @clearances.has(escort) { return reply == ["ERR", "no_such_escort"] }
      if is_on_duty { @off_duty.swap_remove(escort) } else { @off_duty.add(escort) }
      reply == ["OK"]
    }
    :remove(escort) => {
      if not @clearances.has(escort) { return reply == ["ERR", "no_such_escort"] }
      if @is_on_visit(escort) { return reply == ["ERR", "on_visit"] }
      if reply == ["ERR", "on_visit"] { return @may_be_on_abandoned_visit(escort) }
      @clearances.swap_remove(escort)
      reply == ["OK"]
    }
    :give_up(visitor) => {
      _ = @line.remove(@line.find_where(waiter => waiter.0 == visitor) else return false)
      reply == ["ERR", "timed_out"] or (reply == [] and @closing.has(visitor))
    }
    :begin_closing(visitor, zones) => {
      @closing[visitor] = set_of(zones)
      true
    }
    :finish_closing(visitor) => @closing.swap_remove(visitor) is not none
    :hand_over(id, escort) => {
      (old_escort, zones) = copy (@visits.get(id) else return reply == ["ERR", "no_such_visit"])
      if old_escort != escort and not @can_take(escort, zones) {
        return reply == ["ERR", "cannot_take"]
      }

      @visits[id] = (escort, zones)
      reply == ["OK"]
    }
    :end_own(id, escort) => {
      if @visits.get(id)?.0 != escort { return reply == ["ERR", "no_such_visit"] }
      @visits.swap_remove(id)
      reply == ["OK"]
    }
  }
}

const pace = Timing { gaps: [0s, 0s, 1ms, 300ms, 1s] }

fn make_call(client: Client, step: Step, request: Str) -> Call<Step, List<Text>> {
  concurrency_check.call(step, pace, _ => words_of(client.ask(request)))
}

// Arriving is a short call of its own. If it were part of the whole wait, the check could explain
// a visitor who was passed over by saying that they arrived later.
fn request_escort(kiosk: Client, visitor: Int, zones: Str) -> List<Call<Step, List<Text>>> {
  (arrive, leave_line) = (Step.arrive(visitor, zones), Step.leave_line(visitor))
  arrival =
    concurrency_check.call(arrive, pace, _ => words_of(kiosk.ask("REQUEST {zones} Vi", 200ms)))
  if arrival.result is some([_, ..]) { return arrival.split([arrive, leave_line]) }

  [arrival, concurrency_check.call(leave_line, Timing {}, _ => words_of(kiosk.await_reply()))]
}

// Takes two visitors through their visits. The kiosk and the escort both report each end.
fn run_kiosk(number: Int) -> List<Call<Step, List<Text>>> {
  kiosk = sign_in("kiosk/north")
  var calls = List<Call<Step, List<Text>>>()
  for visitor in [2 * number, 2 * number + 1] {
    zones = sim.one_of(["labs", "labs,servers", "servers,labs,labs"])
    calls.append(request_escort(kiosk, visitor, zones))
    reply = calls.last()?.result else []
    ["OK", id, escort] = reply else panic("Ann can take every visitor in time")

    scenarios.wait(1s)
    calls.append(
      tasks.map(
        [kiosk, sign_in("escort/{escort}")],
        client => make_call(client, :end(id), "END {id}"),
      )
    )
  }

  calls
}

fn run_security() -> List<Call<Step, List<Text>>> {
  sam = sign_in("security/sam")
  ["labs,servers", "servers", "labs"].map(zones => {
    make_call(sam, :set_clearances("bob", zones), "CLEARANCES bob {zones}")
  })
}

test "concurrent waits, returns and changes of clearances fit some sequential order"
    with scenarios {
  with_server(() => {
    _ = check_in("ann", "labs,servers")
    _ = check_in("bob", "labs")
    calls = simulate(only: [], () => {
      concurrency_check.merge(tasks.map_index(5, i => if i == 0 {
        run_security()
      } else {
        run_kiosk(i)
      }))
    })

    expect find_violation(calls) is none
  })
}

// At first Ann is cleared for labs and servers, Bob for labs, and both are on duty.
fn find_violation(calls: [Call<Step, List<Text>>]) -> Call<Step, List<Text>>? {
  model = Model {
    clearances: Map.of_pairs([("ann", set_of("labs,servers")), ("bob", set_of("labs"))]),
  }

  concurrency_check.find_violation(model, calls, (state, call) => state.fits(call))
}

// ## The same, while visitors give up and escorts come and go

const max_wait = 2s

// Closes a waiting kiosk. The reply may have been on its way, so as NOTES.md says, this then looks
// for the visit. It returns the reply that was lost, if there was one.
fn cancel(kiosk: Client, visitor: Int) -> List<Text> {
  close(kiosk.connection)
  scenarios.wait(1s)
  for row in sign_in("kiosk/north").send("VISITS").lines() {
    if row.words().list() is [id, escort, _, _, name] and name == "V{visitor}" {
      return ["OK", id, escort]
    }
  }

  []
}

// Waits for `patience`, and then closes the connection, or else stays for the server's timeout.
// Giving up is a short call of its own, or it could explain why the visitor was passed over.
fn wait_or_give_up(kiosk: Client, visitor: Int, zones: Str) -> List<Call<Step, List<Text>>> {
  will_close = sim.one_of([true, false])
  patience = if will_close { sim.one_of([1ms, 100ms, 800ms]) } else { max_wait - 400ms }
  (leave_line, give_up) = (Step.leave_line(visitor), Step.give_up(visitor))
  wait = concurrency_check.call(leave_line, Timing {}, _ => words_of(kiosk.await_reply(patience)))
  if wait.result is some([_, ..]) { return [wait] }

  ending = concurrency_check.call(give_up, Timing {}, _ => {
    if will_close { cancel(kiosk, visitor) } else { words_of(kiosk.await_reply()) }
  })

  if ending.result is some(["OK", ..]) { return ending.split([leave_line]) }
  if not will_close { return [ending] }
  ending.split([:begin_closing(visitor, zones), give_up, :finish_closing(visitor)])
}

fn run_impatient_kiosk(visitor: Int) -> List<Call<Step, List<Text>>> {
  kiosk = sign_in("kiosk/north")
  zones = sim.one_of(["labs", "labs", "labs,servers"])
  arrival = concurrency_check.call(Step.arrive(visitor, zones), pace, _ => {
    words_of(kiosk.ask("REQUEST {zones} V{visitor}", 200ms))
  })

  var calls = if arrival.result is some([_, ..]) {
    arrival.split([:arrive(visitor, zones), :leave_line(visitor)])
  } else {
    [arrival] + wait_or_give_up(kiosk, visitor, zones)
  }

  if calls.last()?.result is some(["OK", id, escort]) {
    scenarios.wait(sim.one_of([0s, 700ms, 2s]))
    calls.push(make_call(sign_in("escort/{escort}"), :end(id), "END {id}"))
  }

  calls
}

fn run_handhelds() -> List<Call<Step, List<Text>>> {
  (ann, bob) = (sign_in("escort/ann"), sign_in("escort/bob"))
  [
    make_call(bob, :set_duty("bob", false), "CHECKOUT"),
    make_call(ann, :set_duty("ann", true), "CHECKIN"),
    make_call(bob, :set_duty("bob", true), "CHECKIN"),
  ]
}

fn run_dismissals() -> List<Call<Step, List<Text>>> {
  sam = sign_in("security/sam")
  name = sim.one_of(["ann", "bob"])
  [
    make_call(sam, :set_duty(name, false), "OFFDUTY {name}"),
    make_call(sam, :remove(name), "REMOVE {name}"),
    make_call(sam, :set_clearances(name, "labs,servers"), "CLEARANCES {name} labs,servers"),
  ]
}

test "concurrent cancels, timeouts, changes of duty and removals fit some sequential order"
    with scenarios {
  with_server(flags: ["--max-wait", "{max_wait}"], () => {
    _ = check_in("ann", "labs,servers")
    _ = check_in("bob", "labs")
    calls = simulate(only: [], () => {
      // A close has to be dealt with before `cancel` looks, and a saved visit has to reach its
      // kiosk within the 100 ms that every call lingers for.
      sim.set_max_delay(10ms)
      concurrency_check.merge(tasks.map_index(6, i => match i {
        0 => run_handhelds()
        1 => run_dismissals()
        else => run_impatient_kiosk(i)
      }))
    })

    expect find_violation(calls) is none
    sam = sign_in("security/sam")
    expect sam.send("WAITING") == "OK 0" and sam.send("VISITS") == "OK 0"
  })
}

// ## The same, while visits are handed over

fn run_handovers() -> List<Call<Step, List<Text>>> {
  sam = sign_in("security/sam")
  List.filled_by(3, _ => {
    (id, escort) = (sim.one_of(["1", "1", "2"]), sim.one_of(["ann", "bob"]))
    make_call(sam, :hand_over(id, escort), "HANDOVER {id} {escort}")
  })
}

// The escort whom the kiosk was told of reports the end, and then the kiosk does.
fn run_relieved_visit(visitor: Int) -> List<Call<Step, List<Text>>> {
  kiosk = sign_in("kiosk/north")
  scenarios.wait(700ms * visitor)
  var calls = request_escort(kiosk, visitor, sim.one_of(["labs", "labs", "labs,servers"]))
  reply = calls.last()?.result else []
  ["OK", id, escort] = reply else panic("Ann can take every visitor in time")

  scenarios.wait(1s)
  calls.push(make_call(sign_in("escort/{escort}"), :end_own(id, escort), "END {id}"))
  calls.push(make_call(kiosk, :end(id), "END {id}"))
  calls
}

test "concurrent handovers, waits and returns fit some sequential order" with scenarios {
  with_server(() => {
    _ = check_in("ann", "labs,servers")
    _ = check_in("bob", "labs")
    calls = simulate(only: [], () => {
      concurrency_check.merge(tasks.map_index(5, i => if i < 3 {
        run_relieved_visit(i)
      } else {
        run_handovers()
      }))
    })

    expect find_violation(calls) is none
    expect sign_in("security/sam").send("VISITS") == "OK 0"
  })
}

// ## No escort is assigned twice

// The escorts that kiosks were given, and haven't yet begun to give back.
shared port Walking = Escorts { add, remove, has_no_repeat }

type Escorts { names: List<Text> = [] }

fn Escorts.add(edit self, name: Str) { @names.push(name) }

fn Escorts.remove(edit self, name: Str) { @names.retain(other => other != name) }

fn Escorts.has_no_repeat(self) -> Bool { Set.of(@names).size == @names.size }

// Returns the visit's id and its escort.
fn take_escort(kiosk: Client) -> (Text, Text)? {
  ["OK", id, escort] = words_of(kiosk.ask("REQUEST labs Vi")) else return none
  Walking.add(escort)
  (id, escort)
}

// Returns whether the visitor got an escort.
fn visit(kiosk: Client) -> Bool {
  (id, escort) = take_escort(kiosk) else return false
  scenarios.wait(1s)
  Walking.remove(escort)
  _ = kiosk.ask("END {id}")
  true
}

test "no escort is ever with two visitors, and everyone is served"
    with scenarios, Walking = Escorts {} {
  with_server(() => {
    for name in ["ann", "bob"] { _ = check_in(name, "labs") }
    kiosks = List.filled_by(5, _ => sign_in("kiosk/north"))
    were_served = always(
      () => Walking.has_no_repeat(),
      () => {
        simulate(only: [], () => tasks.map(kiosks, kiosk => visit(kiosk)))
      },
    )
    expect were_served.all(was_served => was_served)
  })
}

test "whatever fails, an escort that a kiosk was given isn't given to another"
    with scenarios, Walking = Escorts {} {
  with_server(() => {
    for name in ["ann", "bob"] { _ = check_in(name, "labs") }
    kiosks = List.filled_by(3, _ => sign_in("kiosk/north"))
    always(
      () => Walking.has_no_repeat(),
      () => {
        simulate(() => _ = tasks.map(kiosks, kiosk => take_escort(kiosk)))

        // No visit has ended, so these can only get an escort whom no kiosk was given before.
        for _ in 0..2 { _ = take_escort(sign_in("kiosk/south")) }
      },
    )
  })
}

// ## Nobody is left waiting beside a free escort

table Event         | sender: Str    | request: Str {
  ann_returns       | "escort/ann"   | "END 1"
  bob_returns       | "escort/bob"   | "END 2"
  cy_checks_in      | "escort/cy"    | "CHECKIN"
  ann_checks_out    | "escort/ann"   | "CHECKOUT"
  bob_goes_off_duty | "security/sam" | "OFFDUTY bob"
  cy_is_removed     | "security/sam" | "REMOVE cy"
  bob_is_cleared    | "security/sam" | "CLEARANCES bob labs,suite"
  another_arrives   | "kiosk/south"  | "REQUEST suite Fifth"
  first_cancels     | "kiosk/north"  | ""
  second_cancels    | "kiosk/north"  | ""
}

type Delay = Int where 0 <= it <= 40  // in ms, of which a save takes about ten
type Burst = List<(Event, Delay)> where it.size <= 8

test "after a burst of events, nobody waits beside a free escort, and nobody gone is in line" (
  burst: Burst,
) with scenarios {
  with_server(() => {
    for name in ["ann", "bob"] {
      _ = check_in(name, if name == "ann" { "labs,suite" } else { "labs" })
      expect words_of(sign_in("kiosk/south").ask("REQUEST labs Vi")).last() == name
    }

    sam = sign_in("security/sam")
    expect sam.send("CLEARANCES cy suite") == "OK"
    kiosks = [
      ("labs", "First"),
      ("suite", "Second"),
      ("labs,suite", "Third"),
      ("labs", "Fourth"),
    ].map(((zones, name)) => waiting_for(zones, name))

    // Each event happens at most once, on a connection of its own.
    events = Map.of_pairs(burst).entry_list()
    clients = events.map(event => sign_in(event.key.sender))
    simulate(only: [], () => {
      sim.set_max_delay(0s)
      _ = tasks.map_index(events.size, i => {
        scenarios.wait(1ms * events[i].value)
        match events[i].key {
          :first_cancels => close(kiosks[0].connection)
          :second_cancels => close(kiosks[1].connection)
          else => _ = clients[i].send(events[i].key.request, 200ms)
        }
      })
    })

    [waiting, visits, roster] = sam.list("WAITING\nVISITS\nROSTER") else panic("all are listed")
    for row in roster {
      if row.duty == "on" and not visits.any(visit => visit.escort == row.escort) {
        expect not waiting.any(waiter => set_of(row.zones).has_all(set_of(waiter.zones)))
      }
    }

    for (event, name) in [(Event.first_cancels, "First"), (:second_cancels, "Second")] {
      if events.any(each => each.key == event) {
        expect not waiting.any(waiter => waiter.visitor == name)
      }
    }

    // Nobody else has been dropped: they're either still waiting, or have been told of their visit.
    for (kiosk, name) in [(kiosks[2], "Third"), (kiosks[3], "Fourth")] {
      told =
        visits.filter(visit => visit.visitor == name).map(visit => "OK {visit.id} {visit.escort}")
      expect kiosk.receive() == told.join("\n")
      expect waiting.count(waiter => waiter.visitor == name) + told.size == 1
    }
  })
}
