// Who gives what to whom, and how a birthday is scored.
import ./cousin { Cousin }
import ./reach
import ./things { Places, Seat, Tag }

pub const years = 3

pub type Relatives = Int where 2 <= it <= things.max_relatives

pub data Present { tag: Tag, giver: Seat, recipient: Seat }

pub table Outcome | family_points: Int | cousin_points: Int {
  surprise        | 1                  | 0
  late            | 0                  | 1
  spoiled         | 0                  | 2
}

pub data Score { family: Int, cousin: Int }

// Each year every relative gives one present and gets one, and the pairs move round.
pub fn present_for(relatives: Relatives, tag: Tag) -> Present {
  claim result.tag == tag and result.giver != result.recipient
  claim result.giver < relatives and result.recipient < relatives

  giver = (tag - 1) % relatives
  years_gone = (tag - 1) / relatives
  Present { tag, giver, recipient: (giver + 1 + years_gone % (relatives - 1)) % relatives }
}

// The presents of a year, which counts from 1.
pub fn of_year(relatives: Relatives, year: Int) -> List<Present> {
  require 1 <= year <= years
  claim result.size == relatives
  claim every at, present in result { present.tag == (year - 1) * relatives + at + 1 }

  List.filled_by(relatives, at => present_for(relatives, (year - 1) * relatives + at + 1))
}

// A present is in time if its recipient can get at it, with their own keys and any that they find.
pub fn judge(present: Present, places: Places, cousin: Cousin) -> Outcome {
  spec recipient = reach.Searcher.relative(present.recipient)
  spec opened = reach.openable_boxes(places, recipient)
  claim (result == :spoiled) == cousin.seen.has(present.tag)
  claim (result == :surprise)
    == (not cousin.seen.has(present.tag)
      and reach.is_uncovered(places, recipient, opened, :present(present.tag)))

  // The family never scores for a present that's still in the post, or in somebody else's hand.
  claim if result == :surprise {
    places.get(:present(present.tag)) is some(:inside(_))
      or places.get(:present(present.tag)) == :hand(present.recipient)
  }

  if cousin.seen.has(present.tag) { return :spoiled }
  if reach.can_get_at(places, present.recipient, :present(present.tag)) { :surprise } else { :late }
}

pub fn score(outcomes: [Outcome]) -> Score {
  claim result.family == outcomes.count(outcome => outcome == :surprise)
  claim result.cousin
    == outcomes.count(outcome => outcome == :late)
      + 2 * outcomes.count(outcome => outcome == :spoiled)

  Score {
    family: outcomes.sum(outcome => outcome.family_points),
    cousin: outcomes.sum(outcome => outcome.cousin_points),
  }
}
