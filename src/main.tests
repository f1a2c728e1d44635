// These tests run the real main on a simulated network, disk and clock.
import server/scenarios {
  checkpoint, kill, power_loss, send_sigterm, set_disk_fault, start, write_bytes,
}

with scenarios

fn with_server(scene: fn()) {
  scenarios.run(main, settings: ["--listen", "127.0.0.1:8090"], scene)
}

// Sends a request on the named connection, which stays open, and returns what arrives within a
// second.
fn send(connection: Str, request: Str) -> Text {
  write_bytes(connection, "{request}\n", 1s).bytes().utf8_lossy().trim_end()
}

test "security sets clearances, which are listed in their canonical form" {
  with_server(() => {
    expect send("sam", "ROSTER") == "OK 0"
    expect send("sam", "CLEARANCES bob labs") == "OK"
    expect send("sam", "CLEARANCES ann servers,labs,servers") == "OK"
    expect send("sam", "CLEARANCES bob -") == "OK"
    expect send("sam", "CLEARANCES bob Labs") == "ERR bad_arguments"
    expect send("sam", "ROSTER") == "OK 2\nann labs,servers\nbob -"
  })
}

test "the roster survives a shutdown, a kill and a power failure" {
  with_server(() => {
    expect send("before", "CLEARANCES ann labs") == "OK"
    match each(0..3) {
      0 => send_sigterm()
      1 => kill()
      else => power_loss()
    }

    start([])
    expect send("after", "ROSTER") == "OK 1\nann labs"
  })
}

test "whatever fails, a confirmed change of clearances is kept" {
  with_server(() => {
    expect send("before", "CLEARANCES ann labs") == "OK"
    reply = simulate(() => send("before", "CLEARANCES ann servers"))

    listing = send("after", "ROSTER")
    was_saved = listing == "OK 1\nann servers" and reply != "ERR unavailable"
    was_dropped = listing == "OK 1\nann labs" and reply != "OK"
    expect was_saved or was_dropped
  })
}

test "a change that can't be saved isn't shown" {
  with_server(() => {
    set_disk_fault(:full)
    expect send("sam", "CLEARANCES ann labs") == "ERR unavailable"
    expect send("sam", "ROSTER") == "OK 0"
  })
}

test "a line that isn't a command, or is too long, closes the connection" {
  with_server(() => {
    unknown = write_bytes("stranger", "HELLO\nCLEARANCES ann labs\n", 1s)
    expect unknown.bytes() == "ERR unknown_command\n" and unknown.is_closed()

    long = write_bytes("talker", "CLEARANCES ann {"a,".repeat(5_000)}a\n", 1s)
    expect long.bytes() == "ERR line_too_long\n" and long.is_closed()
    expect send("sam", "ROSTER") == "OK 0"
  })
}

test "a shutdown doesn't wait for an idle client" {
  with_server(() => {
    expect send("sam", "ROSTER") == "OK 0"
    since = checkpoint()
    send_sigterm()
    expect since.exit_codes() == [0]
    expect checkpoint().at - since.at < 1000
  })
}
