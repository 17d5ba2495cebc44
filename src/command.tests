expect parse("  JOIN Attic  Ann2 ") == :join("attic", "ann2")
expect parse("Say  Hello,\tthere ") == :in_room(:say("Hello, there"))
expect parse(" ") is none
expect parse("join attic") fails Refused { reason: "Type it as: join ROOM NAME" }
expect parse("join attic <ann>") fails Refused { .. }
expect parse("join attic {"a".repeat(17)}") fails Refused { .. }
expect parse("say hi\r<bob> I give up") fails Refused { .. }
expect parse([0xff, 0xfe]) fails Refused { .. }

test "any line is either read or refused" (line: List<u8>) {
  _ = parse(line) catch e {
    expect not e.reason.is_empty()
    return
  }
}
