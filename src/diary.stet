// What the computer got and did in one game. It's shown when that game is over.
import ./cousin { Cousin, Discoveries }
import ./game { Game, Phase, Trick }
import ./things { Color, Tag, Thing }

// A key that's `found` was inside a box.
pub type Deed = copied(Color) | delayed(Thing) | found(Color) | peeked(Tag)

pub data Entry { year: Int, phase: Phase, day: Int, deed: Deed }

pub type Diary { pub readonly first_keys: Set<Color>, pub readonly entries: List<Entry> = [] }

pub fn Diary.new(first_keys: Set<Color>) -> Diary { Diary { first_keys } }

// Whether a deed was part of a move that took the cousin from `before` to `after`.
pub spec fn has_happened(deed: Deed, before: Cousin, after: Cousin, trick: Trick?) -> Bool {
  match deed {
    :copied(color) => trick == :copy_key(color)
    :delayed(parcel) => trick == :delay(parcel)
    :found(color) =>
      after.keys.has(color) and not before.keys.has(color) and trick != :copy_key(color)
    :peeked(tag) => after.seen.has(tag) and not before.seen.has(tag)
  }
}

// Whether `now` is `was`, followed by just what happened in a move, under the date of that move.
pub spec fn has_recorded(
  was: Diary,
  now: Diary,
  game: Game,
  before: Cousin,
  trick: Trick?,
) -> Bool {
  identical(now.first_keys, was.first_keys)
    and was.entries.is_prefix_of(now.entries)
    and every entry: Entry {
      now.entries[was.entries.size..].has(entry)
        == ((entry.year, entry.phase, entry.day) == (game.year, game.phase, game.day)
          and has_happened(entry.deed, before, game.cousin, trick))
    }
}

// Writes down what came of a move that has just been made in `game`, and its trick if it was one.
pub fn Diary.record(edit self, game: Game, news: Discoveries, trick: Trick?) {
  proved require identical(news.after, game.cousin)
  claim has_recorded(old self, self, game, news.before, trick)

  @entries.append(deeds(news, trick)
    .map(deed => Entry { year: game.year, phase: game.phase, day: game.day, deed }))
}

fn deeds(news: Discoveries, trick: Trick?) -> List<Deed> {
  claim every deed: Deed {
    result.has(deed) == has_happened(deed, news.before, news.after, trick)
  }

  played: List<Deed> = match trick {
    some(:copy_key(color)) => [:copied(color)]
    some(:delay(parcel)) => [:delayed(parcel)]
    none => []
  }

  keys = news.keys.keys().filter(color => trick != :copy_key(color))
  tags = news.presents.keys()
  all = played + keys.map(color => Deed.found(color)) + tags.map(tag => Deed.peeked(tag))

  // The prover doesn't split the claim by the kind of deed, so these steps do. The first two say
  // that `keys` and `tags` are right, and the rest that joining the lists neither adds nor loses a
  // deed.
  prove every color: Color {
    keys.has(color) == has_happened(:found(color), news.before, news.after, trick)
  }

  prove every tag: Tag {
    tags.has(tag) == has_happened(:peeked(tag), news.before, news.after, trick)
  }

  prove every color: Color { all.has(:found(color)) == keys.has(color) }
  prove every tag: Tag { all.has(:peeked(tag)) == tags.has(tag) }
  all
}
