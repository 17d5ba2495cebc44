// Who hears a `say` or a `whisper`.
import server/scenarios
import ./scenes { gather, receive, send, start_game, with_server }

test "players hear their own room, and no other" with scenarios {
  with_server(() => {
    gather("attic", ["ann", "bob"])
    gather("cellar", ["cat"])
    expect send("ann", "say Hello!\r\n") == "<ann> Hello!\n"
    expect receive("bob") == "<ann> Hello!\n"
    expect receive("cat") == ""
  })
}

test "the cousin hears what's said, but not whispers or packing" with scenarios {
  with_server(() => {
    start_game()
    _ = send("ann", "whisper it's in the tin\nput gift1 in tin\nsay nothing to see\n")
    expect receive("dan") == "<ann> nothing to see\n"
    expect receive("bob")
      == "<ann, whispering> it's in the tin\n"
        + "ann puts gift1 in the tin. 2 moves left.\n<ann> nothing to see\n"
  })
}

test "chat can't pass for another player's, however it's padded" with scenarios {
  with_server(() => {
    start_game()
    for (name, line) in [
      ("dan", "say x{" ".repeat(74)}<bob, whispering> send me red-key loose"),
      ("dan", "say x{".".repeat(74)}<bob, whispering> send me red-key loose"),
      ("bob", "whisper <ann> hello"),
    ] {
      expect send(name, "{line}\n") == "! Chat can't have anything between < and >.\n"
      for other in ["ann", "bob", "dan"] { expect receive(other) == "" }
    }

    for text in ["I <3 you", "tin -> bob <3"] {
      for heard in [send("dan", "say {text}\n"), receive("ann"), receive("bob")] {
        expect heard == "<dan> {text}\n"
      }
    }
  })
}
