// The settings that the server refuses, and what a shutdown does to its clients.
import server/scenarios { checkpoint, send_sigterm }
import /src/main
import ./clients { sign_in, waiting_for, with_server }

with scenarios

fn exit_code_with(flags: Str, tokens: Str = "kiosk/north:0123456789abcdef") -> Int {
  var code = 0
  setting = "TOKENS={tokens}"
  scenarios.run(main.main, autostart: false, settings: [setting], () => {
    code = scenarios.run_command("--listen 127.0.0.1:8090 {flags}".trim()).exit_code
  })

  code
}

test "the server won't start with a token that has no role" {
  expect exit_code_with("", tokens: "ann:0123456789abcdef") == 2
}

test "the server won't start unless --max-per-caller is a whole number of 1 or more" {
  expect exit_code_with("--max-per-caller {each("0", "-1", "1.5", "many")}") == 2
}

test "the server won't start unless --max-wait is above zero" {
  expect exit_code_with("--max-wait 0s") == 2
}

test "the server won't start unless --accept-within is a duration above zero" {
  expect exit_code_with("--accept-within {each("0s", "-1s", "soon")}") == 2
}

test "a shutdown doesn't wait for an idle client" {
  with_server(() => {
    sam = sign_in("security/sam")
    expect sam.send("ROSTER") == "OK 0"
    since = checkpoint()
    send_sigterm()
    expect since.exit_codes() == [0]
    expect checkpoint().at - since.at < 1000
  })
}

test "a shutdown tells the kiosks that are waiting" {
  with_server(() => {
    kiosk = waiting_for("labs")
    send_sigterm()
    expect kiosk.receive() == "ERR shutting_down"
  })
}
