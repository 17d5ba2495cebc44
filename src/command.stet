// Reads the lines that players type.
import ./game { Trick }
import ./things { BoxName, Color, Thing }
import ./world { Move }

const max_name_size = 16

pub type Command =
  | help
  | rules
  | quit
  | join(room: Text, name: Text)
  | rejoin(room: Text, ticket: Text)
  | in_room(Request)

// What a player says or whispers. Only the server puts a name between < and >, or padding could
// wrap one to the start of a row, where it would pass for that player's words.
pub type Chat = Text where not has_name_tag(it)

fn has_name_tag(text: Str) -> Bool {
  claim result == any at in 0..text.size { text[at] == '<' and text.bytes[at..].has('>') }

  text.find('<') is some(at) and text.bytes[at..].has('>')
}

// What a player can ask of the room that they're in.
pub type Request = say(Chat) | volunteer | choose_computer | start | look | act(Action)

// Any move but a send, which is an action of its own, since it names a relative.
pub type Packing = Move where it is not :send(_, _)

// What a player can do only in a game.
pub type Action =
  | pack(Packing)
  | send(Thing, to: Text)
  | unsend
  | meddle(Trick)
  | done
  | whisper(Chat)

// A line that changed nothing, and what to tell whoever typed it.
pub data Refused { reason: Text }

pub fn refused(reason: Str) -> Refused { Refused { reason } }

pub const help = """
  Anyone:
    join ROOM NAME          enter a room, which is made if it's new
    rejoin ROOM TICKET      get back into a game after being cut off
    cousin                  ask to be the cousin in the next game
    cousin computer         let nose-bot be the cousin, until someone types `cousin`
    start                   begin a game, with 3 to 5 players, or 2 to 4 and nose-bot
    look                    see all that you're allowed to
    say TEXT                talk to the whole room
    done                    end your turn
    rules                   read how the game is played
    help                    see this list
    quit                    close your connection
  Relatives, by day:
    put THING in BOX        pack anything, even a key or another box
    lock BOX with COLOR     snap a padlock on, which needs no key
    unlock BOX with COLOR   take one padlock off, with its key
    open BOX                take all its padlocks off, and empty it
    send THING to NAME      mail a box, or anything else by itself
    unsend                  take today's parcel back, though the cousin has had a look
    whisper TEXT            talk to just the family, at any time
  The cousin, by night:
    copy KEY                copy a key that's mailed by itself
    delay THING             keep a parcel in the post for one more day
  """

pub const rules = """
  The relatives all share a birthday, and each year each has a present to mail
  to another. There are 4 days to do it in the first year, then 3, then 2.
  By day, each relative makes up to 3 moves, of which one may be a `send`.
  By night, the cousin may copy one loose key or delay one parcel. Then the
  post is delivered. Delays are few, and a parcel can be delayed only once.
  A box opens only if every padlock on it can be unlocked. The cousin looks in
  all the boxes in the post that open, and keeps a copy of each key in them.
  The cousin begins with a copy of one of each relative's keys. Guess which!
  On the birthday, everyone opens what they can with the keys that they hold:
    a surprise scores 1 for the family,
    a present that's late scores 1 for the cousin,
    and one that the cousin has seen scores 2 for the cousin.
  """

// Returns none for a blank line. Case matters only in what's said.
pub fn parse(bytes: [u8]) -> Command? {
  line = (bytes.utf8() else fail refused("That isn't UTF-8 text.")).replace("\t", " ")

  // With a control character, one player's words could pass for another's, or for the server's.
  if line.chars.any(char => char.is_unsafe_to_print()) {
    fail refused("That line has a control character in it.")
  }

  (_, after_verb) = line.trim().cut(' ')
  speech = (after_verb else "").trim()
  lowered = line.lower_ascii()
  words = lowered.words().list()
  match words {
    [] => none
    ["help"] => :help
    ["rules"] => :rules
    ["quit"] => :quit
    ["join", room, name] => :join(parse_name(room), parse_name(name))
    ["rejoin", room, ticket] => :rejoin(room, ticket)
    else => :in_room(parse_request(words, speech))
  }
}

fn parse_request(words: [Str], speech: Str) -> Request {
  match words {
    ["say", _, ..] => :say(parse_chat(speech))
    ["cousin"] => :volunteer
    ["cousin", "computer"] => :choose_computer
    ["start"] => :start
    ["look"] => :look
    else => :act(parse_action(words, speech))
  }
}

fn parse_action(words: [Str], speech: Str) -> Action {
  match words {
    ["whisper", _, ..] => :whisper(parse_chat(speech))
    ["done"] => :done
    ["put", thing, "in", box] | ["put", thing, box] =>
      :pack(:put(parse_thing(thing), parse_box(box)))
    ["lock", box, "with", color] | ["lock", box, color] =>
      :pack(:lock(parse_box(box), parse_color(color)))
    ["unlock", box, "with", color] | ["unlock", box, color] =>
      :pack(:unlock(parse_box(box), parse_color(color)))
    ["open", box] => :pack(:open(parse_box(box)))
    ["send", thing, "to", name] | ["send", thing, name] => :send(parse_thing(thing), name)
    ["unsend"] => :unsend
    ["copy", key] => :meddle(:copy_key(parse_color(key)))
    ["delay", thing] => :meddle(:delay(parse_thing(thing)))
    else => fail refused(usage(words[0]))
  }
}

fn parse_chat(speech: Str) -> Chat {
  Chat.of(speech) else fail refused("Chat can't have anything between < and >.")
}

fn parse_thing(word: Str) -> Thing {
  things.from_label(word) else fail refused("Nothing is called {word}. Type `look` for names.")
}

fn parse_box(word: Str) -> BoxName {
  BoxName.from_name(word) else fail refused("No box is called {word}.")
}

// Either the padlock or its key can stand for a color.
fn parse_color(word: Str) -> Color {
  Color.from_name(word.trim_suffix("-key")) else fail refused("No padlock or key is called {word}.")
}

fn parse_name(word: Str) -> Text {
  if word.size > max_name_size or not word.bytes.all(byte => byte.is_letter() or byte.is_digit()) {
    fail refused("A name is up to {max_name_size} letters (a to z) and digits.")
  }

  word
}

fn usage(verb: Str) -> Text {
  line = help.lines().first_where(line => line.starts_with("  {verb} "))
    else return "I don't know that command. Type `help` for a list."
  (form, _) = line.trim().cut_text("  ")
  "Type it as: {form}"
}
