// One game: its days, nights and birthdays, and whose turn it is.
import ./cousin { Cousin }
import ./exposure
import ./presents { Outcome, Relatives }
import ./reach
import ./things { Color, Place, Places, Seat, Tag, Thing }
import ./world { Move, World }

pub const moves_per_day = 3

// The family leaves its shopping later each year.
pub const days_by_year = [4, 3, 2]

pub type Role = cousin | relative(Seat)
pub type Phase = day | night | over
pub type Trick = copy_key(Color) | delay(Thing)

pub type Foul =
  | not_your_turn
  | no_moves_left
  | no_such_relative
  | already_sent
  | nothing_to_take_back
  | no_loose_key
  | key_already_copied
  | no_delays_left
  | cannot_delay

// What a relative may still do today. A turn outlasts its moves, so that a `done` after the last
// one can't fall on the next day.
pub data Turn { moves_left: Size = moves_per_day, parcel: Thing? = none, is_done: Bool = false }

pub type Game {
  pub readonly relatives: Relatives,
  pub readonly world: World,
  pub readonly cousin: Cousin,
  pub readonly delays_left: Size,
  pub readonly year: Int = 1,
  pub readonly day: Int = 1,
  pub readonly phase: Phase = :day,
  pub readonly turns: List<Turn>,
  cousin_has_moved: Bool = false,
  pub readonly outcomes: List<Outcome> = [],  // in the order of the presents' tags
}
  claim 1 <= @year <= presents.years and @turns.size == @relatives
  claim 1 <= @day <= days_by_year[@year - 1]

  // Each present that has been bought has a place, and the rest have none.
  claim every tag: Tag {
    @world.places.has(:present(tag)) == (tag <= @year * @relatives)
  }

  // Nothing is held by, or on its way to, a relative who isn't in the game.
  claim every _, place in @world.places {
    match place {
      :hand(seat) => seat < @relatives
      :post(trip) => trip.to < @relatives
      else => true
    }
  }

  // By day, the post has each relative's one parcel of today, and otherwise only those held up.
  claim every seat, turn in @turns {
    every thing: Thing {
      if @phase == :day {
        (turn.parcel == thing) == is_new_parcel(@world.places, seat, thing)
      }
    }
  }

  // A parcel in the post has cost a move, so taking it back never leaves more than three.
  claim every turn in @turns {
    turn.moves_left <= if turn.parcel is none { 3 } else { 2 }
  }

  // At every moment, the cousin knows all that the keys obtained so far would uncover in the post.
  claim exposure.has_missed_nothing(@cousin, @world.places)

  // Each present has one outcome once its birthday has passed, and that never changes.
  claim @outcomes.size == @relatives * if @phase == :over { presents.years } else { @year - 1 }
  claim every at, outcome in @outcomes {
    if outcome == :spoiled { @cousin.seen.has(at + 1) }
  }
  claim every method { (old @outcomes).is_prefix_of(@outcomes) }

  // No move ends a relative's turn, or starts it again.
  claim every pub method except [end_turn, advance] {
    every seat: Seat {
      @is_waiting_for(:relative(seat)) == (old self).is_waiting_for(:relative(seat))
    }
  }

// Whether this relative has mailed the thing, and it hasn't yet spent a night in the post.
spec fn is_new_parcel(places: Places, seat: Int, thing: Thing) -> Bool {
  places.get(thing) is some(:post(trip)) and trip.from == seat and trip.progress == :on_time
}

// How many days and nights are left, counting this one, in years of 4, 3 and 2 days.
pub spec fn Game.phases_left(self) -> Int {
  days = (if @year == 1 { 4 + 3 + 2 } else if @year == 2 { 3 + 2 } else { 2 }) - (@day - 1)
  match @phase {
    :day => 2 * days
    :night => 2 * days - 1
    :over => 0
  }
}

// The cousin begins with copies of `copied_keys`.
pub fn Game.new(relatives: Relatives, copied_keys: [Color]) -> Game {
  claim result.relatives == relatives and result.delays_left == relatives + 1
  claim result.phases_left() == 18
  claim every turn in result.turns {
    turn.moves_left == 3 and turn.parcel is none and not turn.is_done
  }

  claim identical(result.cousin, Cousin(copied_keys))
  claim every _, place in result.world.places { place is :hand(_) }

  var world = World(relatives)
  prove every tag: Tag { not world.places.has(:present(tag)) }
  go_shopping(edit world, relatives, 1)
  Game {
    relatives,
    world,
    cousin: Cousin(copied_keys),
    delays_left: relatives + 1,
    turns: List.filled(relatives, Turn {}),
  }
}

fn go_shopping(edit world: World, relatives: Relatives, year: Int) {
  spec bought = (year - 1) * relatives
  claim has_shopped(old world.places, world.places, bought, relatives)

  for at, present in presents.of_year(relatives, year) {
    invariant has_shopped(old world.places, world.places, bought, at)

    world.buy_present(present.giver, present.tag)
  }
}

// Whether the first `shoppers` relatives have each been handed a new present, and nothing else
// moved.
spec fn has_shopped(before: Places, after: Places, bought: Int, shoppers: Int) -> Bool {
  every thing: Thing {
    if thing is :present(tag) and bought < tag <= bought + shoppers {
      after.get(thing) is some(:hand(giver)) and giver == tag - bought - 1
    } else {
      after.get(thing) == before.get(thing)
    }
  }
}

pub fn Game.is_waiting_for(self, role: Role) -> Bool {
  claim result == match role {
    :relative(seat) => @phase == :day and @turns.get(seat) is some(turn) and not turn.is_done
    :cousin => @phase == :night
      and not @cousin_has_moved
      and any _, place in @world.places { place is :post(_) }
  }

  match role {
    :relative(seat) => @phase == :day and seat < @relatives and not @turns[seat].is_done
    :cousin => @phase == :night
      and not @cousin_has_moved
      and @world.places.any((_, place) => place is :post(_))
  }
}

// How many deliveries there are still to come before the birthday.
pub fn Game.nights_left(self) -> Int { days_by_year[@year - 1] - @day + 1 }

pub fn Game.play(edit self, seat: Seat, move: Move) {
  spec is_send = move is :send(_, _)
  claim succeeds
    == (old @phase == :day
      and seat < @relatives
      and not old @turns[seat].is_done
      and old @turns[seat].moves_left > 0
      and world.is_possible(old @world.places, seat, move)
      and if move is :send(_, to) { to < @relatives and old @turns[seat].parcel is none })

  claim if fails { identical(self, old self) }
  claim identical(self, Game { ..old self, world: @world, cousin: @cousin, turns: @turns })
  claim if succeeds { world.is_made(old @world.places, @world.places, seat, move) }
  claim if succeeds {
    @turns[seat].moves_left == old @turns[seat].moves_left - 1
      and @turns[seat].parcel
        == (if move is :send(sent, _) { sent } else { old @turns[seat].parcel })
      and every other, turn in @turns { other == seat or turn == old @turns[other] }
  }

  // The cousin learns nothing from packing.
  claim is_send or identical(@cousin, old @cousin)

  // The cousin goes through the post whenever something is mailed.
  claim if succeeds and is_send {
    cousin.has_peeked(
      old @cousin,
      @cousin,
      @world.places,
      reach.openable_boxes(@world.places, :cousin(old @cousin.keys)),
    )
  }

  if not @is_waiting_for(:relative(seat)) { fail Foul.not_your_turn }
  if @turns[seat].moves_left == 0 { fail Foul.no_moves_left }
  if move is :send(_, to) {
    if to >= @relatives { fail Foul.no_such_relative }
    if @turns[seat].parcel is not none { fail Foul.already_sent }
  }

  @world.make(seat, move)
  @turns[seat].moves_left -= 1
  if move is :send(parcel, _) {
    @turns[seat].parcel = parcel
    @cousin.peek(@world.places)
  } else {
    proof exposure.still_misses_nothing(@cousin, old @world.places, @world.places)
  }
}

// Takes back the parcel that this relative mailed today, and returns it. The cousin has already
// been through it, and keeps whatever was found or seen.
pub fn Game.unsend(edit self, seat: Seat) -> Thing {
  claim succeeds
    == (old @phase == :day
      and seat < @relatives
      and not old @turns[seat].is_done
      and old @turns[seat].parcel is not none)

  claim if fails { identical(self, old self) }

  // The cousin forgets nothing, so a present that has been seen can't become a surprise.
  claim identical(self, Game { ..old self, world: @world, turns: @turns })

  // Just that parcel moves, and it's neither another relative's nor one from an earlier day.
  claim if succeeds {
    old @turns[seat].parcel == result
      and is_new_parcel(old @world.places, seat, result)
      and world.is_taken_back(old @world.places, @world.places, seat, result)
  }

  claim if succeeds {
    @turns[seat].moves_left == old @turns[seat].moves_left + 1
      and @turns[seat].parcel is none
      and every other, turn in @turns { other == seat or turn == old @turns[other] }
  }

  if not @is_waiting_for(:relative(seat)) { fail Foul.not_your_turn }
  parcel = @turns[seat].parcel else fail Foul.nothing_to_take_back
  @world.take_back(seat, parcel)
  proof exposure.still_misses_nothing(@cousin, old @world.places, @world.places)
  @turns[seat].parcel = none
  @turns[seat].moves_left += 1
  parcel
}

// For proofs only: that a send and its unsend cancel out, in all but what the cousin has learned,
// even if somebody makes a move between them.
pub fn unsend_undoes_send(
  edit mailed: Game,
  edit never_mailed: Game,
  seat: Seat,
  parcel: Thing,
  to: Seat,
  between: (Seat, Move)?,
) -> ProofOnly<Bool> fails nothing {
  proved require identical(mailed, never_mailed)
  claim result

  mailed.play(seat, :send(parcel, to)) catch _ { return proof_only(true) }
  if between is some((mover, move)) {
    proof world.send_allows_no_move(
      never_mailed.world.places, mailed.world.places, seat, parcel, to, mover, move,
    )
    mailed.play(mover, move) catch _ { return proof_only(true) }
    never_mailed.play(mover, move) catch _ { return proof_only(false) }
  }

  returned = mailed.unsend(seat) catch _ { return proof_only(false) }
  proof_only(
    returned == parcel and mailed.turns == never_mailed.turns and every thing: Thing {
      mailed.world.places.get(thing) == never_mailed.world.places.get(thing)
    }
  )
}

pub fn Game.meddle(edit self, trick: Trick) {
  claim succeeds
    == (old @phase == :night and not old @cousin_has_moved and match trick {
      :copy_key(color) =>
        (old @world.places).get(:key(color)) is some(:post(_)) and not (old @cousin.keys).has(color)
      :delay(parcel) => old @delays_left > 0
        and (old @world.places).get(parcel) is some(:post(trip))
        and trip.progress == :on_time
    })

  claim if fails { identical(self, old self) }

  // With a new key, the cousin goes through the post again, and moves nothing.
  claim if succeeds and trick is :copy_key(color) {
    armed = (old @cousin).with_key(color)
    opened = reach.openable_boxes(@world.places, :cousin(armed.keys))
    cousin.has_peeked(armed, @cousin, @world.places, opened)
      and identical(self, Game { ..old self, cousin: @cousin, cousin_has_moved: true })
  }

  // A delay holds up just that parcel, and the cousin learns nothing from it.
  claim if succeeds and trick is :delay(parcel) {
    world.is_delayed(old @world.places, @world.places, parcel) and identical(self, Game {
      ..old self,
      world: @world,
      delays_left: old @delays_left - 1,
      cousin_has_moved: true,
    })
  }

  if not @is_waiting_for(:cousin) { fail Foul.not_your_turn }
  match trick {
    :copy_key(color) => {
      if @cousin.keys.has(color) { fail Foul.key_already_copied }
      if not @cousin.copy_key(@world.places, color) { fail Foul.no_loose_key }
      @cousin.peek(@world.places)
    }
    :delay(parcel) => {
      if @delays_left == 0 { fail Foul.no_delays_left }
      if not @world.delay(parcel) { fail Foul.cannot_delay }
      proof exposure.still_misses_nothing(@cousin, old @world.places, @world.places)
      @delays_left -= 1
    }
  }

  @cousin_has_moved = true
}

pub fn Game.end_turn(edit self, role: Role) {
  claim succeeds == (old self).is_waiting_for(role)
  claim if fails { identical(self, old self) }
  claim identical(self, Game { ..old self, turns: @turns, cousin_has_moved: @cousin_has_moved })

  // It ends this player's turn, and nobody else's.
  claim every other: Role {
    @is_waiting_for(other) == (other != role and (old self).is_waiting_for(other))
  }

  claim every seat, turn in @turns { role == :relative(seat) or turn == old @turns[seat] }

  if not @is_waiting_for(role) { fail Foul.not_your_turn }
  match role {
    :relative(seat) => @turns[seat].is_done = true
    :cousin => @cousin_has_moved = true
  }
}

// Ends the day or the night. Moves that weren't made are lost.
pub fn Game.advance(edit self) {
  require @phase != :over
  spec is_birthday = old @phase == :night and old @day == days_by_year[old @year - 1]
  claim @phases_left() == (old self).phases_left() - 1
  claim (@phases_left() == 0) == (@phase == :over)

  // The cousin learns nothing from the turn of a day.
  claim identical(@cousin, old @cousin)
  claim @delays_left == old @delays_left and @relatives == old @relatives

  claim if old @phase == :day {
    identical(self, Game { ..old self, phase: :night, cousin_has_moved: false })
  } else {
    every turn in @turns {
      turn.moves_left == 3 and turn.parcel is none and not turn.is_done
    }
  }

  // Each morning the post is delivered. Nothing else moves, but on a birthday.
  claim if old @phase == :night {
    every thing, place in old @world.places {
      delivered = world.after_delivery(place)
      @world.places.get(thing) == delivered
        or (is_birthday and is_unwrapped_from(delivered, @world.places, thing))
    }
  }

  // Presents are judged on the year's last night and no other, once its post has been delivered.
  claim (Game.celebrate called) == is_birthday
  claim is_birthday or @outcomes == old @outcomes
  claim before Game.celebrate(game) { world.is_delivered(old @world.places, game.world.places) }

  if @phase == :day {
    @phase = :night
    @cousin_has_moved = false
    return
  }

  @world.deliver()
  proof exposure.still_misses_nothing(@cousin, old @world.places, @world.places)
  @turns = List.filled(@relatives, Turn {})
  @phase = :day
  if @nights_left() > 1 { @day += 1 } else { @celebrate() }
}

// Only a present is ever unwrapped, and only from a hand or a box.
pub spec fn is_unwrapped_from(place: Place, after: Places, thing: Thing) -> Bool {
  thing is :present(_) and place is :hand(_) | :inside(_) and after.get(thing) == :unwrapped
}

// Scores the year's presents, and begins the next year if there is one.
fn Game.celebrate(edit self) {
  proved require @phase != :over
  claim @outcomes
    == old @outcomes + presents.of_year(@relatives, old @year)
      .map(present => presents.judge(present, old @world.places, old @cousin))

  claim before World.unwrap(_, seat, tag) {
    seat == presents.present_for(old @relatives, tag).recipient
  }

  // All that moves is a present that's unwrapped, or one that's bought for next year.
  claim every thing: Thing {
    if (old @world.places).get(thing) is some(place) {
      @world.places.get(thing) == place or is_unwrapped_from(place, @world.places, thing)
    } else {
      not @world.places.has(thing)
        or (thing is :present(_) and @world.places.get(thing) is some(:hand(_)))
    }
  }

  due = presents.of_year(@relatives, @year)
  @outcomes.append(due.map(present => presents.judge(present, @world.places, @cousin)))

  // A present from an earlier year is unwrapped too, if it has turned up, but isn't scored again.
  for tag in 1..=@outcomes.size {
    invariant every thing: Thing {
      place = (old @world.places).get(thing)
      @world.places.get(thing) == place
        or (place is some(was) and is_unwrapped_from(was, @world.places, thing))
    }

    @world.unwrap(presents.present_for(@relatives, tag).recipient, tag)
  }

  if @year == presents.years {
    @phase = :over
  } else {
    @year += 1
    @day = 1
    go_shopping(edit @world, @relatives, @year)
  }

  proof exposure.still_misses_nothing(@cousin, old @world.places, @world.places)
}
