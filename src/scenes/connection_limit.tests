// How many connections a caller may have signed in.
import tasks
import server/scenarios { close, set_disk_fault, wait, write_bytes }
import ./clients { Client, check_in, sign_in, try_sign_in, waiting_for, with_server }

with scenarios

fn is_refused(owner: Str) -> Bool { try_sign_in(owner) is none }

test "a kiosk gets 200 connections, and the others are still served" {
  with_server(() => {
    for _ in 0..200 { _ = waiting_for("nowhere") }
    for _ in 0..50 { expect is_refused("kiosk/north") }

    expect sign_in("security/sam").send("WAITING").starts_with("OK 200\n")
    _ = check_in("ann", "labs")
    expect sign_in("kiosk/south").send("REQUEST labs Lee") == "OK 1 ann"
  })
}

test "--max-per-caller limits each role and name by itself" {
  with_server(flags: ["--max-per-caller", "2"], () => {
    (first, second) = (sign_in("kiosk/north"), sign_in("kiosk/north"))
    expect is_refused("kiosk/north")
    for other in ["kiosk/south", "security/sam", "escort/north"] { _ = sign_in(other) }

    close(first.connection)
    wait(100ms)
    _ = sign_in("kiosk/north")
    expect second.send("VISITS") == "OK 0"
  })
}

test "a connection stops counting when it's closed, and not when its wait times out" {
  with_server(flags: ["--max-per-caller", "1", "--max-wait", "5s"], () => {
    expect sign_in("kiosk/north").send("HELLO") == "ERR unknown_command"
    expect sign_in("kiosk/north").send("x".repeat(10_000)) == "ERR line_too_long"
    close(waiting_for("labs").connection)
    wait(100ms)

    expect sign_in("kiosk/north").send("REQUEST labs Lee", 6s) == "ERR timed_out"
    expect is_refused("kiosk/north")
  })
}

test "being refused isn't counted as sending a bad token" {
  with_server(flags: ["--max-per-caller", "1"], () => {
    _ = sign_in("kiosk/north")
    for _ in 0..100 { expect is_refused("kiosk/north") }
    expect write_bytes("stranger", "AUTH typo\n", 1s).bytes() == "ERR bad_token\n"
  })
}

test "a connection that closes during a save counts until that save ends" {
  with_server(flags: ["--max-per-caller", "1"], () => {
    ann = check_in("ann", "labs")
    set_disk_fault(:slow(2s))
    (owner, client) = if each(true, false) {
      ("kiosk/north", waiting_for("labs"))
    } else {
      expect ann.send("CHECKOUT", 10ms) == ""
      ("escort/ann", ann)
    }

    close(client.connection)
    wait(1_500ms)
    expect is_refused(owner)
    wait(600ms)
    _ = sign_in(owner)
  })
}

// The server is still trying to end that visit, long after the connection has gone.
test "a kiosk that closed during its save stops counting, even while the disk is full" {
  with_server(flags: ["--max-per-caller", "1"], () => {
    _ = check_in("ann", "labs")
    set_disk_fault(:slow(2s))
    close(waiting_for("labs").connection)
    set_disk_fault(:full)
    wait(5s)
    north = sign_in("kiosk/north")

    // Nor is it taken off the count a second time, when the visit does end.
    set_disk_fault(:ok)
    wait(5s)
    expect north.send("VISITS") == "OK 0"
    expect is_refused("kiosk/north")
  })
}

test "of many who sign in at once, just as many get in as there's room for" {
  with_server(flags: ["--max-per-caller", "3"], () => {
    _ = sign_in("kiosk/north")
    clients = simulate(only: [], () => tasks.map_index(5, _ => try_sign_in("kiosk/north", 20s)))
    expect clients.count(client => client is not none) == 2
  })
}

// ## A caller is refused exactly when they have as many connections open as the limit

// Each has a request that leaves its connection waiting, watching or idle.
table Owner    | token_name: Str | request: Str         | reply: Str {
  north        | "kiosk/north"   | "REQUEST nowhere Vi" | ""
  south        | "kiosk/south"   | "REQUEST nowhere Vi" | ""
  escort_north | "escort/north"  | "WATCH"              | "OK\nSTATUS off"
  sam          | "security/sam"  | "VISITS"             | "OK 0"
}

type Ending = closed | closed_in_a_line | unknown_command | line_too_long | stalled_in_a_line

// A `u8` picks one of the open connections.
type Step = sign_in(Owner, makes_request: Bool) | end(u8, Ending)
type Steps = List<Step> where it.size <= 20
type SmallLimit = Int where 1 <= it <= 3

data Open { caller: Owner, client: Client, is_waiting: Bool }

fn Open.end(self, ending: Ending) {
  connection = @client.connection
  if ending is :closed_in_a_line | :stalled_in_a_line { _ = write_bytes(connection, "VIS", 1ms) }

  // The server reads no request during a wait, so only the kiosk can end that connection.
  match if @is_waiting { Ending.closed } else { ending } {
    :closed | :closed_in_a_line => close(connection)
    :unknown_command => expect @client.send("HELLO") == "ERR unknown_command"
    :line_too_long => expect @client.send("x".repeat(10_000)) == "ERR line_too_long"
    :stalled_in_a_line => expect write_bytes(connection, "", 61s).is_closed()
  }

  wait(100ms)
}

test "a caller is refused just when they're at the limit, whatever their connections did" (
  limit: SmallLimit,
  steps: Steps,
) {
  with_server(flags: ["--max-per-caller", "{limit}", "--max-wait", "1h"], () => {
    var open = List<Open>()

    // The last steps take each caller up to the limit, and one past it.
    filling = Owner.all.flat_map(caller => List.filled(limit + 1, Step.sign_in(caller, false)))
    for step in steps + filling {
      match step {
        :sign_in(caller, makes_request) => {
          signed_in = try_sign_in(caller.token_name)
          expect (signed_in is none) == (open.count(other => other.caller == caller) == limit)

          client = signed_in else continue
          if makes_request { expect client.send(caller.request) == caller.reply }
          open.push(Open { caller, client, is_waiting: makes_request and caller.reply == "" })
        }
        :end(pick, ending) => if not open.is_empty() {
          open.remove(Int(pick) % open.size).end(ending)
        }
      }
    }

    // No refusal has disturbed the connections that got in.
    waiting_count = open.count(each => each.is_waiting)
    for each in open {
      if each.caller == :sam {
        expect each.client.send("WAITING").lines()[0] == "OK {waiting_count}"
      }

      expect each.client.send("VISITS", 200ms) == if each.is_waiting { "" } else { "OK 0" }
    }
  })
}
