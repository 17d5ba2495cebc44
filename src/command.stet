// Reads the lines that players type.

const max_name_size = 16

pub type Command = help | quit | join(room: Text, name: Text) | in_room(Request)

// What a player can ask of the room that they're in.
pub type Request = say(Text)

// A line that changed nothing, and what to tell whoever typed it.
pub data Refused { reason: Text }

pub fn refused(reason: Str) -> Refused { Refused { reason } }

pub const help = """
  join ROOM NAME       enter a room, which is made if it's new
  say TEXT             talk to the whole room
  help, quit
  """

// Returns none for a blank line. Case matters only in what's said.
pub fn parse(bytes: [u8]) -> Command? {
  line = (bytes.utf8() else fail refused("That isn't UTF-8 text.")).replace("\t", " ")

  // With a control character, one player's words could pass for another's, or for the server's.
  if line.chars.any(char => char.is_unsafe_to_print()) {
    fail refused("That line has a control character in it.")
  }

  (_, after_verb) = line.trim().cut(' ')
  speech = (after_verb else "").trim()
  lowered = line.lower_ascii()
  match lowered.words().list() {
    [] => none
    ["help"] => :help
    ["quit"] => :quit
    ["join", room, name] => :join(parse_name(room), parse_name(name))
    ["say", _, ..] => :in_room(:say(speech))
    [verb, ..] => fail refused(usage(verb))
  }
}

fn parse_name(word: Str) -> Text {
  if word.size > max_name_size or not word.bytes.all(byte => byte.is_letter() or byte.is_digit()) {
    fail refused("A name is up to {max_name_size} letters (a to z) and digits.")
  }

  word
}

fn usage(verb: Str) -> Text {
  line = help.lines().first_where(line => line.starts_with("{verb} "))
    else return "I don't know that command. Type `help` for a list."
  (form, _) = line.cut_text("  ")
  "Type it as: {form}"
}
