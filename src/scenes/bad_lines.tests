// Lines that get their connection closed.
import server/scenarios { write_bytes }
import ./clients { sign_in, with_server }

with scenarios

test "a line that isn't a command, or is too long, closes the connection" {
  with_server(() => {
    sam = sign_in("security/sam")
    unknown = write_bytes(sign_in("security/sam").connection, "HELLO\nCLEARANCES ann labs\n", 1s)
    expect unknown.bytes() == "ERR unknown_command\n" and unknown.is_closed()

    long =
      write_bytes(sign_in("security/sam").connection, "CLEARANCES ann {"a,".repeat(5_000)}a\n", 1s)
    expect long.bytes() == "ERR line_too_long\n" and long.is_closed()
    expect sam.send("ROSTER") == "OK 0"
  })
}

test "a blank line, or one that isn't UTF-8, isn't a command" {
  with_server(() => {
    line = each(concat(["\n"]), concat(["REQUEST labs Jos", [0xE9], "\n"]))
    reply = write_bytes(sign_in("kiosk/north").connection, line, 1s)
    expect reply.bytes() == "ERR unknown_command\n" and reply.is_closed()
  })
}
