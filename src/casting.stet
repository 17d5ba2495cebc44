// How many people a game takes, and who plays the cousin.
import ./command { refused }
import ./host { Opponent }
import ./player { Player }
import ./things

const min_relatives = 2
pub const min_players = min_relatives + 1
pub const max_players = things.max_relatives + 1

// Settles who is the cousin, if the room has the right number of people. A person who was chosen
// has the part for one game, and the computer keeps it. If nobody was chosen, it's drawn by lot.
pub fn cast_cousin(edit chosen: Opponent?, players: [Player]) -> Opponent {
  if chosen == :computer {
    if min_relatives <= players.size <= things.max_relatives { return :computer }
    fail refused("With the computer, it takes {min_relatives} to {things.max_relatives} players.")
  }

  if players.size < min_players {
    fail refused(
      "It takes at least {min_players} players, or {min_relatives} and `cousin computer`."
    )
  }

  chosen.take() else :person(players[Random.below(players.size)].name)
}
