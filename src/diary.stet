// What the computer got and did in one game. It's shown when that game is over.
import ./cousin { Cousin }
import ./game { Game, Phase, Trick }
import ./things { Color, Tag, Thing }

// A key that's `found` was inside a box.
pub type Deed = copied(Color) | delayed(Thing) | found(Color) | peeked(Tag)

pub data Entry { year: Int, phase: Phase, day: Int, deed: Deed }

pub type Diary { pub readonly first_keys: Set<Color>, pub readonly entries: List<Entry> = [] }

pub fn Diary.new(first_keys: Set<Color>) -> Diary { Diary { first_keys } }

// Writes down a send, or else a trick, that has just been made in `game`.
pub fn Diary.record(edit self, game: Game, before: Cousin, trick: Trick?) {
  for deed in deeds(before, game.cousin, trick) {
    @entries.push(Entry { year: game.year, phase: game.phase, day: game.day, deed })
  }
}

fn deeds(before: Cousin, after: Cousin, trick: Trick?) -> List<Deed> {
  played: List<Deed> = match trick {
    some(:copy_key(color)) => [:copied(color)]
    some(:delay(parcel)) => [:delayed(parcel)]
    none => []
  }

  keys = after.keys.difference(before.keys).keys().filter(color => trick != :copy_key(color))
  tags = after.seen.difference(before.seen).keys()
  played + keys.map(color => Deed.found(color)) + tags.map(tag => Deed.peeked(tag))
}
