// How lines are read, and how a connection ends.
import server/scenarios { checkpoint, send_sigterm, wait, write_bytes, write_bytes_until }
import ./scenes { gather, receive, send, start_game, with_server }

type PieceSize = Int where 0 <= it <= 1100
type Pieces = List<(PieceSize, Bool)> where it.size <= 6

test "a bad line is refused, and the connection carries on" with scenarios {
  with_server(() => {
    expect receive("ann").starts_with("Welcome")
    expect send("ann", "say hi\n") == "! First type: join ROOM NAME\n"
    expect send("ann", "{"x".repeat(2000)}\n") == "! A line can have at most 512 bytes.\n"
    gather("attic", ["ann"])
    expect send("ann", "join cellar ann\n") == "! You're already in a room.\n"
  })
}

test "a line that can't be read is refused for that, even outside a room" with scenarios {
  with_server(() => {
    expect receive("ann").starts_with("Welcome")
    for (line, reason) in [
      ("say <hi>", "Chat can't have anything between < and >."),
      ("dance", "I don't know that command. Type `help` for a list."),
      ("send cake to bob", "Nothing is called cake. Type `look` for names."),
      ("lock tin with mauve", "No padlock or key is called mauve."),
      ("join attic a-b", "A name is up to 16 letters (a to z) and digits."),
      ("say \u{1b}", "That line has a control character in it."),
    ] {
      expect send("ann", "{line}\n") == "! {reason}\n"
    }

    reply = write_bytes("ann", concat(["say ", [0xff], "\n"]), 1s)
    expect reply.bytes() == "! That isn't UTF-8 text.\n".bytes and not reply.is_closed()
  })
}

test "a player who is partway through too long a line still hears the room" with scenarios {
  with_server(() => {
    gather("attic", ["ann", "bob"])
    _ = send("ann", "say {"x".repeat(600)}")
    _ = send("bob", "say hi\n")
    expect receive("ann") == "<bob> hi\n"
  })
}

test "however lines arrive in pieces, each has one answer, and their sender misses nothing" (
  pieces: Pieces,
) with scenarios {
  with_server(() => {
    rejoin = start_game()["ann"]
    var size = 0
    for (piece_size, ends_line) in pieces {
      expect send("ann", " ".repeat(piece_size)) == ""
      size += piece_size
      _ = send("bob", "say hi\n")
      expect receive("ann") == "<bob> hi\n"
      if not ends_line { continue }
      fits = size + "say ho".size <= 512
      expect send("ann", "say ho\r\n")
        == if fits { "<ann> ho\n" } else { "! A line can have at most 512 bytes.\n" }
      size = 0
    }

    _ = send("phone", rejoin)
    expect write_bytes("ann", "", 1s).is_closed()
  })
}

test "a web page can't play by posting to a long URL" with scenarios {
  with_server(() => {
    gather("attic", ["ann"])
    _ = send("browser", "POST /{"x".repeat(each(0, 600, 3000))}")
    _ = send("browser", " HTTP/1.1\r\nHost: x\r\n\r\njoin attic eve\n")
    expect receive("ann") == ""
  })
}

test "a client that's silent for an hour is disconnected, whatever it's sent" with scenarios {
  with_server(() => {
    gather("attic", ["ann", "bob"])
    wait(59m)
    _ = send("bob", "say hi\n")
    expect receive("ann") == "<bob> hi\n"
    wait(2m)
    expect receive("ann") == "! You've been silent for too long.\n"
    expect receive("bob") == "ann leaves.\n"
  })
}

test "a client that takes no output for a minute is disconnected" with scenarios {
  with_server(() => {
    gather("attic", ["ann", "bob"])
    flood = "say {"x".repeat(500)}\n".repeat(150)
    heard = write_bytes_until("bob", flood, 60s, reply => reply.bytes().contains("ann leaves."))
    expect not heard.bytes().contains("ann leaves.")
    wait(30s)
    expect receive("bob") == "ann leaves.\n"
  })
}

test "a shutdown tells the players, and doesn't wait for them" with scenarios {
  with_server(() => {
    gather("attic", ["ann"])
    since = checkpoint()
    send_sigterm()
    expect since.exit_codes() == [0]
    expect receive("ann") == "! The server is shutting down.\n"
  })
}
