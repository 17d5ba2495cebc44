// One room: who is in it, and who is told what.
import ./command { Request, refused }

const max_players = 5

pub type ClientId = distinct Int

// One or more lines for a client, without the last line's ending.
pub data Message { to: ClientId, text: Text }

data Player { name: Text, client: ClientId }

pub type Room { players: List<Player> = [], unsent: List<Message> = [] }

pub fn Room.new() -> Room { Room {} }

pub fn Room.is_deserted(self) -> Bool { @players.is_empty() }

pub fn Room.take_messages(edit self) -> List<Message> { replace(edit @unsent, []) }

pub fn Room.join(edit self, client: ClientId, name: Str) {
  if @players.any(player => player.name == name) { fail refused("That name is taken here.") }
  if @players.size >= max_players { fail refused("That room is full.") }
  @players.push(Player { name, client })
  @tell_all("{name} joins. In the room: {@players.map(player => player.name).join(", ")}.")
}

pub fn Room.disconnect(edit self, client: ClientId) {
  player = @players.remove(@position_of(client))
  @tell_all("{player.name} leaves.")
}

pub fn Room.handle(edit self, client: ClientId, request: Request) {
  player = @players[@position_of(client)]
  match request {
    :say(text) => @tell_all("<{player.name}> {text}")
  }
}

fn Room.position_of(self, client: ClientId) -> Int {
  @players.find_where(player => player.client == client)
    else panic("the hall sends a client only to the room that it's in")
}

fn Room.tell_all(edit self, text: Str) {
  for player in @players { @unsent.push(Message { to: player.client, text }) }
}
