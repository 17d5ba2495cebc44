expect parse("  JOIN Attic  Ann2 ") == :join("attic", "ann2")
expect parse("Say  Hello,\tthere ") == :in_room(:say("Hello, there"))
expect parse("Cousin Computer") == :in_room(:choose_computer)
expect parse(" ") is none
expect parse("join attic nose-bot") fails Refused { .. }
expect parse("join attic") fails Refused { reason: "Type it as: join ROOM NAME" }
expect parse("join attic <ann>") fails Refused { .. }
expect parse("join attic {"a".repeat(17)}") fails Refused { .. }
expect parse("say hi\r<bob> I give up") fails Refused { .. }
expect parse([0xff, 0xfe]) fails Refused { .. }

test "any line is either read or refused" (line: List<u8>) {
  _ = parse(line) catch e {
    expect not e.reason.is_empty()
    return
  }
}

test "small words are optional" {
  expect parse(each("put red-key in tin", "put red-key tin"))
    == :in_room(:act(:pack(:put(:key(:red), :tin))))
  expect parse(each("unlock tin with red-key", "unlock tin red"))
    == :in_room(:act(:pack(:unlock(:tin, :red))))
  expect parse(each("send gift2 to Bob", "send gift2 bob"))
    == :in_room(:act(:send(:present(2), "bob")))
}

expect parse("lock tin") fails Refused { reason: "Type it as: lock BOX with COLOR" }
expect parse("open red") fails Refused { reason: "No box is called red." }
expect parse("help put") fails Refused { reason: "Type it as: help" }

test "each command that has too many words is answered with its own form" {
  verbs = "join rejoin cousin start look done rules help quit "
    + "put lock unlock open send unsend copy delay"
  verb = each(verbs.words().list())
  _ = parse("{verb} a b c d") catch e {
    expect e.reason.starts_with("Type it as: {verb}")
    return
  }

  panic("{verb} was accepted")
}

test "chat is refused just when a > comes after a <, and is otherwise kept as it was typed" {
  (ends, marks) = (["<", ">", "a"], ["<", ">", " ", "é"])
  pieces = [each(ends), each(marks), each(marks), each(ends)]
  text = pieces.join("")
  if pieces.find("<") is some(first) and pieces[first..].has(">") {
    expect parse("{each("say", "WHISPER")} {text}") fails Refused {
      reason: "Chat can't have anything between < and >.",
    }
  } else {
    expect parse("say {text}") is some(:in_room(:say(said))) and said == text
    expect parse("whisper {text}") is some(:in_room(:act(:whisper(said)))) and said == text
  }
}
