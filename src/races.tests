// Kiosks, escorts and security acting at the same time, against the real main. These tests only
// know what clients are told, and call none of the server's code.
import concurrency_check { Call, Timing }
import sim
import tasks
import server/scenarios { write_bytes_until }
import ./clients { Client, check_in, sign_in, with_server }

// Sends text, and returns the words of the reply as soon as that has come. There are none if the
// time runs out or the connection ends first.
fn exchange(client: Client, text: Str, timeout: Duration = 20s) -> List<Text> {
  reply = write_bytes_until(client.connection, text, timeout, so_far => so_far.bytes().has('\n'))
  reply.bytes().utf8_lossy().words().list().map(word => Text(word))
}

fn ask(client: Client, request: Str) -> List<Text> { exchange(client, "{request}\n") }

// ## Some order of the calls explains every reply

type Step =
  | arrive(visitor: Int, zones: Text)
  | leave_line(visitor: Int)
  | end(visit: Text)
  | set_clearances(escort: Text, zones: Text)

data Model {
  clearances: Map<Text, Set<Text>>,
  line: List<(Int, Set<Text>)> = [],
  visits: Map<Text, (Text, Set<Text>)> = Map(),  // each visit's escort and zones, by its id
}

fn set_of(zones: Str) -> Set<Text> { Set.of(zones.split(',').map(zone => Text(zone))) }

fn Model.can_take(self, escort: Str, zones: Set<Text>) -> Bool {
  @clearances[escort].has_all(zones) and not @visits.any((_, visit) => visit.0 == escort)
}

fn Model.fits(edit self, call: Call<Step, List<Text>>) -> Bool {
  reply = call.result else return false
  match call.request {
    :arrive(visitor, zones) => {
      @line.push((visitor, set_of(zones)))
      true
    }
    :leave_line(visitor) => {
      at = @line.find_where(waiter => waiter.0 == visitor) else return false
      (_, zones) = @line.remove(at)
      ["OK", id, escort] = reply else return false
      is_first = not @line[..at].any(waiter => waiter.1 == zones)
      is_allowed = is_first and @can_take(escort, zones) and not @visits.has(id)
      @visits[id] = (escort, zones)
      is_allowed
    }
    :end(id) => reply
      == if @visits.swap_remove(id) is none { ["ERR", "no_such_visit"] } else { ["OK"] }
    :set_clearances(escort, zones) => {
      if @visits.any((_, visit) => visit.0 == escort and not set_of(zones).has_all(visit.1)) {
        return reply == ["ERR", "on_visit"]
      }

      @clearances[escort] = set_of(zones)
      reply == ["OK"]
    }
  }
}

const pace = Timing { gaps: [0s, 0s, 1ms, 300ms, 1s] }

fn make_call(client: Client, step: Step, request: Str) -> Call<Step, List<Text>> {
  concurrency_check.call(step, pace, _ => ask(client, request))
}

// Arriving is a short call of its own. If it were part of the whole wait, the check could explain
// a visitor who was passed over by saying that they arrived later.
fn request_escort(kiosk: Client, visitor: Int, zones: Str) -> List<Call<Step, List<Text>>> {
  (arrive, leave_line) = (Step.arrive(visitor, zones), Step.leave_line(visitor))
  arrival =
    concurrency_check.call(arrive, pace, _ => exchange(kiosk, "REQUEST {zones} Vi\n", 200ms))
  if arrival.result is some([_, ..]) { return arrival.split([arrive, leave_line]) }

  [arrival, concurrency_check.call(leave_line, Timing {}, _ => exchange(kiosk, ""))]
}

// Takes two visitors through their visits. The kiosk and the escort both report each end.
fn run_kiosk(number: Int) -> List<Call<Step, List<Text>>> {
  kiosk = sign_in("kiosk/north")
  var calls = List<Call<Step, List<Text>>>()
  for visitor in [2 * number, 2 * number + 1] {
    zones = sim.one_of(["labs", "labs,servers", "servers,labs,labs"])
    calls.append(request_escort(kiosk, visitor, zones))
    reply = calls.last()?.result else []
    ["OK", id, escort] = reply else panic("Ann can take every visitor in time")

    scenarios.wait(1s)
    calls.append(
      tasks.map(
        [kiosk, sign_in("escort/{escort}")],
        client => make_call(client, :end(id), "END {id}"),
      )
    )
  }

  calls
}

fn run_security() -> List<Call<Step, List<Text>>> {
  sam = sign_in("security/sam")
  ["labs,servers", "servers", "labs"].map(zones => {
    make_call(sam, :set_clearances("bob", zones), "CLEARANCES bob {zones}")
  })
}

test "concurrent waits, returns and changes of clearances fit some sequential order"
    with scenarios {
  with_server(() => {
    _ = check_in("ann", "labs,servers")
    _ = check_in("bob", "labs")
    calls = simulate(only: [], () => {
      concurrency_check.merge(tasks.map_index(5, i => if i == 0 {
        run_security()
      } else {
        run_kiosk(i)
      }))
    })

    model = Model {
      clearances: Map.of_pairs([("ann", set_of("labs,servers")), ("bob", set_of("labs"))]),
    }

    expect concurrency_check.find_violation(model, calls, (state, call) => state.fits(call)) is none
  })
}

// ## No escort is assigned twice

// The escorts that kiosks were given, and haven't yet begun to give back.
shared port Walking = Escorts { add, remove, has_no_repeat }

type Escorts { names: List<Text> = [] }

fn Escorts.add(edit self, name: Str) { @names.push(name) }

fn Escorts.remove(edit self, name: Str) { @names.retain(other => other != name) }

fn Escorts.has_no_repeat(self) -> Bool { Set.of(@names).size == @names.size }

// Returns the visit's id and its escort.
fn take_escort(kiosk: Client) -> (Text, Text)? {
  ["OK", id, escort] = ask(kiosk, "REQUEST labs Vi") else return none
  Walking.add(escort)
  (id, escort)
}

// Returns whether the visitor got an escort.
fn visit(kiosk: Client) -> Bool {
  (id, escort) = take_escort(kiosk) else return false
  scenarios.wait(1s)
  Walking.remove(escort)
  _ = ask(kiosk, "END {id}")
  true
}

test "no escort is ever with two visitors, and everyone is served"
    with scenarios, Walking = Escorts {} {
  with_server(() => {
    for name in ["ann", "bob"] { _ = check_in(name, "labs") }
    kiosks = List.filled_by(5, _ => sign_in("kiosk/north"))
    were_served = always(
      () => Walking.has_no_repeat(),
      () => {
        simulate(only: [], () => tasks.map(kiosks, kiosk => visit(kiosk)))
      },
    )
    expect were_served.all(was_served => was_served)
  })
}

test "whatever fails, an escort that a kiosk was given isn't given to another"
    with scenarios, Walking = Escorts {} {
  with_server(() => {
    for name in ["ann", "bob"] { _ = check_in(name, "labs") }
    kiosks = List.filled_by(3, _ => sign_in("kiosk/north"))
    always(
      () => Walking.has_no_repeat(),
      () => {
        simulate(() => _ = tasks.map(kiosks, kiosk => take_escort(kiosk)))

        // No visit has ended, so these can only get an escort whom no kiosk was given before.
        for _ in 0..2 { _ = take_escort(sign_in("kiosk/south")) }
      },
    )
  })
}
