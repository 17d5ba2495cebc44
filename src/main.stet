// cousins --listen HOST:PORT
//
// Serves Boxes, Padlocks and Cousins to players who connect with a line-by-line client.

import cli
import net
import tasks
import server/listener
import ./hall { Shared }
import ./host
import ./outgoing
import ./room
import ./screen
import ./talk

// A game's words leave it in just two ways, or once it's over as its ending. Each claims who gets
// them.
claim never uses host.Host.look except [room.Room.show]
claim never uses host.Host.take_notices except [outgoing.Outgoing.pass_on_notices]

claim never uses outgoing.Outgoing.relay except [
  room.Room.show,
  room.Room.show_ending,
  outgoing.Outgoing.pass_on_notices,
]

// A room's own lines come only from the steps that discretion.stet has proofs for.
claim never uses outgoing.Outgoing.tell except [
  room.Room.join,
  room.Room.rejoin,
  room.Room.disconnect,
  room.Room.handle,
  room.Room.sound_alarm,
]

// Notices come only from the steps that secrecy.stet has proofs for.
claim never uses host.Host.tell except [host.Host.new, host.Host.act, host.Host.advance]
claim never uses host.Host.tell_each except [host.Host.act, host.Host.advance]

// What's in a box or a hand, and who has moves left, are worded only in those steps or a look.
claim never uses screen.Cast.describe except [
  host.Host.new,
  host.Host.act,
  host.Host.advance,
  host.Host.look,
]

claim never uses screen.Cast.turn_summary except [host.Host.look]

// The diary is worded in just one place, which requires that the game is over.
claim never uses screen.Cast.diary except [host.Host.ending]

// A person's move is made in just one way, which claims whose it is. So is the computer's.
claim never uses host.Host.act except [room.Room.handle, host.Host.play_computer]
claim never uses host.Host.play_computer except [room.Room.run_game]

// Likewise, each of these claims when it ends a turn.
claim never uses host.Host.advance except [room.Room.run_game]
claim never uses host.Host.end_all_turns except [room.Room.sound_alarm]

// A client's line reaches a room in just one way, which ignores a connection that has been ended.
claim never uses room.Room.join except [hall.Hall.run]
claim never uses room.Room.rejoin except [hall.Hall.run]
claim never uses room.Room.handle except [hall.Hall.run]

data Options is cli.Cli {
  listen: net.Address,  // where players connect
}

// The exit code is 2 for a bad option, and 1 for any other failure.
fn main() {
  Options { listen: address } = cli.read<Options>("cousins")
  with Shared = hall.new() {
    has_listened = listener.serve(
      address.host,
      address.port,
      talk.options,
      port => Console.line("listening on {address.line_with_port(port)}"),
      connection => talk.handle_connection(edit connection),
      talk.send_goodbye,
      background: hall.keep_time,
    )
    if not has_listened { tasks.quit(1) }
  }
}
