// Runs one game for its players: it takes their moves, and decides who is told what. What the
// cousin is told of a parcel's insides has to come from `Cousin.sight`, and never from the world
// itself. secrecy.stet proves that, and needs a proof for each new method that tells anyone
// anything.
part secrecy

import random
import ./command { Action, Refused, refused }
import ./computer
import ./cousin { Cousin, Discoveries, Sight }
import ./diary { Diary }
import ./game { Foul, Game, Phase, Role, Trick }
import ./presents { Outcome }
import ./screen { Cast, KnownGifts }
import ./things { Color, Seat, Tag, Thing }
import ./world { Move, Obstacle }

pub type Audience = everyone | family | only(Role)

pub data Notice { audience: Audience, text: Text }

// Who is chosen to play the cousin.
pub type Opponent = person(Text) | computer

// Who plays the cousin in a game. Only the computer keeps a diary.
type PlayedBy = person | computer(Diary)

pub type Host {
  game: Game,
  pub readonly cast: Cast,
  gifts: List<Text>,  // what each present is, in order of Tag
  played_by: PlayedBy = :person,
  notices: List<Notice> = [],
}
  claim @cast.names.size <= things.max_relatives
  claim every method { identical(@cast, old @cast) and @gifts == old @gifts }
  claim every method { @has_computer() == (old self).has_computer() }
  // Only a move changes the diary, or anything that it tells of.
  claim every pub method except [act, play_computer] {
    identical(@played_by, old @played_by)
      and identical(@game.cousin, old @game.cousin)
      and @game.delays_left == old @game.delays_left
  }
  claim every pub method except [act, play_computer, advance, take_notices] {
    @notices == old @notices
  }

// No person can have the computer's name, since it has a hyphen.
pub fn Opponent.name(self) -> Text {
  if self is :person(name) { name } else { "nose-bot" }
}

pub fn Audience.includes(self, role: Role) -> Bool {
  claim result == match role {
    :cousin => reaches_cousin(self)
    :relative(_) => self is :everyone | :family or self == :only(role)
  }

  match self {
    :everyone => true
    :family => role != :cousin
    :only(reader) => role == reader
  }
}

// Deals a game, in which the cousin begins with a copy of one key of each relative's.
pub fn Host.new(relatives: [Text], opponent: Opponent, seed: Int) -> Host {
  claim result.cast.names == relatives and result.cast.cousin == opponent.name()
  claim result.is_waiting_for(:relative(0))
  claim result.has_computer() == (opponent == :computer)
  claim if result.played_by is :computer(kept) {
    kept.entries.is_empty() and kept.first_keys == result.game.cousin.keys
  }

  var rng = random.new(seed), gifts = copy screen.gift_ideas
  rng.shuffle(edit gifts)
  copied_keys = List.filled_by(
    relatives.size,
    seat => Color.all[seat * world.kit_size + rng.below(world.kit_size)],
  )

  cousin = opponent.name()
  var host = Host {
    game: Game(relatives.size, copied_keys),
    cast: Cast { names: relatives, cousin },
    gifts,
    played_by: match opponent {
      :person(_) => :person
      :computer => :computer(Diary(Set.of(copied_keys)))
    },
  }

  host.tell(:everyone, "The family is {relatives.join(", ")}. The nosy cousin is {cousin}.")
  host.tell(:everyone, host.cast.calendar(host.game))
  host.tell(:only(:cousin), host.cousin_view())
  host.announce_phase()
  host
}

pub fn Host.is_over(self) -> Bool { @game.phase == :over }

// Whether it's this side's day or night, which everyone knows, even if their turn has ended.
pub fn Host.is_phase_of(self, role: Role) -> Bool {
  claim result == (@phases_left() > 0 and (role == :cousin) == @is_night())

  @game.phase == if role == :cousin { :night } else { :day }
}

pub spec fn Host.phases_left(self) -> Int { @game.phases_left() }

// Days and nights take turns, and a game's last phase is a night, so a night has an odd number
// left. Two games with as many phases left are thus both in a day, or both in a night.
pub spec fn Host.is_night(self) -> Bool { @phases_left() % 2 == 1 }

pub spec fn Host.is_waiting_for(self, role: Role) -> Bool { @game.is_waiting_for(role) }

pub spec fn Host.is_relative_in_turn(self, name: Str) -> Bool {
  @role_of(name) != :cousin and @is_waiting_for(@role_of(name))
}

pub spec fn Host.pending_notices(self) -> [Notice] { @notices }

pub fn Host.take_notices(edit self) -> List<Notice> {
  claim result == (old self).pending_notices() and identical(self, Host { ..old self, notices: [] })

  replace(edit @notices, [])
}

pub fn Host.role_of(self, name: Str) -> Role {
  claim match result {
    :relative(seat) => @cast.names.get(seat) == name
    :cousin => not @cast.names.has(name)
  }

  if @cast.names.find_where(each => each == name) is some(seat) { :relative(seat) } else { :cousin }
}

pub fn Host.look(self, role: Role) -> Text {
  view = match role {
    :cousin => @cousin_view()
    :relative(_) => "{@cast.family_view(@game)}\n{@cast.turn_summary(@game)}"
  }

  "{screen.heading(@game)}\n{@cast.calendar(@game)}\n{view}"
}

spec fn has_told_only_cousin(before: [Notice], after: [Notice]) -> Bool {
  before.is_prefix_of(after)
    and every notice in after[before.size..] { notice.audience == :only(:cousin) }
}

pub fn Host.act(edit self, role: Role, action: Action) {
  claim if fails { identical(self, old self) }
  claim @phases_left() == (old self).phases_left()

  // Nobody moves for anyone else.
  claim if succeeds and action is :send(_, _) | :unsend | :meddle(_) {
    (role == :cousin) == (action is :meddle(_))
  }

  // A relative's turn goes on until they say that they're done.
  claim every seat: Seat {
    if (old self).is_waiting_for(:relative(seat)) {
      @is_waiting_for(:relative(seat)) == not (role == :relative(seat) and action == :done)
    }
  }

  // The family is told nothing of what the cousin does.
  claim if role == :cousin { has_told_only_cousin(old @notices, @notices) }

  // The diary gains all that the cousin got and did by this action, and nothing else.
  claim if succeeds and old @played_by is :computer(was) and @played_by is :computer(now) {
    trick: Trick? = if action is :meddle(played) { played } else { none }
    diary.has_recorded(was, now, @game, old @game.cousin, trick)
  }

  claim before Game.play(_, seat, _) { role == :relative(seat) }
  claim before Game.unsend(_, seat) { role == :relative(seat) }
  claim before Game.meddle(_, _) { role == :cousin }
  claim before Game.end_turn(_, ended) { ended == role }

  // Only a send or a trick can get the cousin anything.
  if action is not :send(_, _) | :meddle(_) { return @perform(role, action) }
  before = copy @game.cousin
  @perform(role, action)
  trick: Trick? = if action is :meddle(played) { played } else { none }
  @report_discoveries(@game.cousin.discoveries_since(before), trick)
}

fn Host.perform(edit self, role: Role, action: Action) {
  claim identical(self, Host { ..old self, game: @game, notices: @notices })
  claim action is :send(_, _) | :meddle(_) or identical(@game.cousin, old @game.cousin)

  {
    match action {
      :pack(move) => @play(role, move)
      :send(thing, to) => @send(role, thing, to)
      :unsend => @unsend(role)
      :meddle(trick) => @meddle(role, trick)
      :done => @end_turn(role)
      :whisper(text) => @tell(:family, "<{@cast.names[seat_of(role)]}, whispering> {text}")
    }
  } catch e {
    fail match e {
      Foul(foul) => refused(screen.foul_text(foul))
      Obstacle(obstacle) => refused(screen.obstacle_text(obstacle))
      Refused(refusal) => refusal
    }
  }
}

// Tells the cousin what a send or a trick has turned up, and has the computer write that down. A
// copied key earns a fresh look at the post.
fn Host.report_discoveries(edit self, news: Discoveries, trick: Trick?) {
  proved require identical(news.after, @game.cousin)
  claim has_told_only_cousin(old @notices, @notices)

  @tell_each(:only(:cousin), screen.discoveries(news, @known_gifts()))
  if trick is some(:copy_key(_)) { @tell(:only(:cousin), @cousin_view()) }
  if edit @played_by is :computer(kept) { kept.record(@game, news, trick) }
}

fn seat_of(role: Role) -> Seat {
  if role is :relative(seat) { seat } else { fail refused("Only a relative can do that.") }
}

fn Host.send(edit self, role: Role, thing: Thing, name: Str) {
  from = seat_of(role)
  :relative(to) = @role_of(name) else fail Foul.no_such_relative
  @play(role, :send(thing, to))
  @tell(:only(:cousin), @cast.parcel_arrives(@sight(), thing, from, to))
}

fn Host.unsend(edit self, role: Role) {
  seat = seat_of(role)
  parcel = @game.unsend(seat)
  news = @cast.parcel_taken_back(parcel, seat)
  @tell(:family, "{news} {screen.moves_left_for(@game, seat)}")
  @tell(:only(:cousin), news)
}

fn Host.play(edit self, role: Role, move: Move) {
  claim overheard_in(@notices) == overheard_in(old @notices)
  claim identical(self, Host { ..old self, game: @game, notices: @notices })
  claim move is :send(_, _) or identical(@game.cousin, old @game.cousin)

  seat = seat_of(role)
  @game.play(seat, move)
  @tell(:family, @cast.move(@game, seat, move))
  if @game.turns[seat].moves_left == 0 { @tell(:only(role), "Type `done` to end your turn.") }
}

fn Host.meddle(edit self, role: Role, trick: Trick) {
  if role != :cousin { fail refused("Only the cousin can do that.") }
  @game.meddle(trick)
}

fn Host.end_turn(edit self, role: Role) {
  @game.end_turn(role)
  if role is :relative(seat) { @tell(:family, "{@cast.names[seat]} is done for the day.") }
}

pub spec fn Host.has_computer(self) -> Bool { @played_by is :computer(_) }

pub fn Host.is_computers_night(self) -> Bool {
  claim result == (@has_computer() and @is_night())

  @played_by is :computer(_) and @game.phase == :night
}

// Takes the computer's turn. `seed` is for drawing lots.
pub fn Host.play_computer(edit self, seed: Int) {
  // It never moves for a person, or out of turn.
  proved require @has_computer() and @is_waiting_for(:cousin)
  claim @phases_left() == (old self).phases_left()
  claim every role: Role { not @is_waiting_for(role) }

  // It makes the one move that it chose, in the way that a person makes theirs.
  claim Host.act.calls.size == 1
  claim before Host.act(host, role, action) {
    identical(host, old self) and role == :cousin and action == host.computers_action(seed)
  }

  // So the family is told nothing of it.
  claim has_told_only_cousin(old @notices, @notices)

  @act(:cousin, @computers_action(seed)) catch _ {
    panic("the computer chooses only what the rules allow")
  }
}

fn Host.computers_action(self, seed: Int) -> Action {
  if computer.View(@game).choose(seed) is some(trick) { :meddle(trick) } else { :done }
}

pub fn Host.end_all_turns(edit self) {
  claim @phases_left() == (old self).phases_left()
  claim every role: Role { not @is_waiting_for(role) }

  roles = @waiting_for()
  for at, role in roles {
    invariant every other: Role {
      if @is_waiting_for(other) { roles[at..].has(other) }
    }

    @game.end_turn(role) catch _ { panic("a role that's waited for can end its turn") }
  }
}

// Everyone whose turn in this day or night hasn't ended.
pub fn Host.waiting_for(self) -> List<Role> {
  claim every role: Role { result.has(role) == @is_waiting_for(role) }
  claim result.is_empty() or @is_waiting_for(result[0])

  roles = List.filled_by(@game.relatives, seat => Role.relative(seat)) + [Role.cousin]
  roles.filter(role => @game.is_waiting_for(role))
}

// Moves on to the next day or night in which somebody has a move, or to the game's end.
pub fn Host.advance(edit self) {
  // It skips the night just when the post is empty.
  spec skips_night = old @game.phase == :day
    and every _, place in old @game.world.places { place is not :post(_) }
  claim @phases_left() == (old self).phases_left() - if skips_night { 2 } else { 1 }
  claim @is_waiting_for(:cousin) == @is_night()

  if @game.phase == :day {
    @game.advance()
    if @game.is_waiting_for(:cousin) { return @announce_phase() }
  }

  @tell_each(:everyone, @cast.delivery(@sight()))
  year = @game.year
  is_birthday = @game.nights_left() == 1
  @game.advance()
  if is_birthday {
    @tell(:everyone, @cast.birthday(@game, year, @known_gifts()))
  }

  @announce_phase()
}

// The final score, the cousin's keys and any diary, which everyone may read once the game is over.
pub fn Host.ending(self) -> Text {
  proved require @is_over()

  verdict = @cast.verdict(@game)
  if @played_by is :computer(kept) { "{verdict}\n{@cast.diary(kept)}" } else { verdict }
}

fn Host.announce_phase(edit self) {
  if @is_over() { return @tell(:everyone, "\n{@ending()}") }

  @tell(:everyone, "\n{screen.heading(@game)}")
  if @game.phase == :night {
    @tell(:family, "{@cast.cousin} is going through the post...")
    @tell(:only(:cousin), "{@cousin_view()}\nYour move: copy KEY, delay THING or done.")
    return
  }

  @tell(:only(:cousin), "The family is packing...")
  @prompt_relatives()
}

fn Host.prompt_relatives(edit self) {
  claim identical(self, Host { ..old self, notices: @notices })
  claim overheard_in(@notices) == overheard_in(old @notices)

  for seat in 0..@game.relatives {
    prompt = "You have {game.moves_per_day} moves: put, lock, unlock, open, send or done."
    @tell(:only(:relative(seat)), "{@cast.hand(@game, seat)}\n{prompt}")
  }
}

fn Host.sight(self) -> Sight { @game.cousin.sight(@game.world.places) }

fn Host.cousin_view(self) -> Text { @cast.cousin_view(@game.cousin, @sight(), @known_gifts()) }

fn Host.known_gifts(self) -> KnownGifts { revealed(@gifts, @game.cousin.seen, @game.outcomes) }

// The cousin learns what a present is by seeing it, or along with everyone when it's a surprise.
fn revealed(gifts: [Text], seen: Set<Tag>, outcomes: [Outcome]) -> KnownGifts {
  claim every tag, gift in result {
    (seen.has(tag) or outcomes.get(tag - 1) == :surprise) and gifts.get(tag - 1) == gift
  }

  var known = KnownGifts()
  for at, gift in gifts {
    tag: Tag = at + 1
    if seen.has(tag) or outcomes.get(at) == :surprise { known[tag] = gift }
  }

  known
}

fn Host.tell_each(edit self, audience: Audience, lines: [Text]) {
  claim identical(self, Host { ..old self, notices: @notices })
  claim overheard_in(@notices)
    == overheard_in(old @notices) + if reaches_cousin(audience) { lines } else { [] }

  @notices.append(lines.map(text => Notice { audience, text }))
}

fn Host.tell(edit self, audience: Audience, text: Str) {
  claim identical(self, Host { ..old self, notices: @notices })
  claim overheard_in(@notices)
    == overheard_in(old @notices) + if reaches_cousin(audience) { [text] } else { [] }

  @notices.push(Notice { audience, text })
}
