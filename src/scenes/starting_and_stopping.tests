// The settings that the server refuses, and what a shutdown does to its clients.
import server/scenarios { checkpoint, send_sigterm }
import /src/main
import ./clients { sign_in, waiting_for, with_server }

with scenarios

test "the server won't start with a token that has no role" {
  scenarios.run(main.main, autostart: false, settings: ["TOKENS=ann:0123456789abcdef"], () => {
    expect scenarios.run_command("--listen 127.0.0.1:8090").exit_code == 2
  })
}

test "the server won't start unless --max-per-caller is a whole number of 1 or more" {
  scenarios.run(
    main.main,
    autostart: false,
    settings: ["TOKENS=kiosk/north:0123456789abcdef"],
    () => {
      number = each("0", "-1", "1.5", "many")
      expect scenarios.run_command("--listen 127.0.0.1:8090 --max-per-caller {number}").exit_code
        == 2
    },
  )
}

test "the server won't start unless --max-wait is above zero" {
  scenarios.run(
    main.main,
    autostart: false,
    settings: ["TOKENS=kiosk/north:0123456789abcdef"],
    () => {
      expect scenarios.run_command("--listen 127.0.0.1:8090 --max-wait 0s").exit_code == 2
    },
  )
}

test "the server won't start unless --accept-within is a duration above zero" {
  scenarios.run(
    main.main,
    autostart: false,
    settings: ["TOKENS=kiosk/north:0123456789abcdef"],
    () => {
      duration = each("0s", "-1s", "soon")
      expect scenarios.run_command("--listen 127.0.0.1:8090 --accept-within {duration}").exit_code
        == 2
    },
  )
}

test "a shutdown doesn't wait for an idle client" {
  with_server(() => {
    sam = sign_in("security/sam")
    expect sam.send("ROSTER") == "OK 0"
    since = checkpoint()
    send_sigterm()
    expect since.exit_codes() == [0]
    expect checkpoint().at - since.at < 1000
  })
}

test "a shutdown tells the kiosks that are waiting" {
  with_server(() => {
    kiosk = waiting_for("labs")
    send_sigterm()
    expect kiosk.receive() == "ERR shutting_down"
  })
}
