// Proves that what the cousin is told depends only on what the cousin may know. Each proof takes
// the same step in any two games, which may differ in every hand, every box that won't open and
// every present that's still a secret. Nothing calls this code.
part of host

// All that the cousin may know of a game. To tell the cousin more, it has to be added here.
data Known {
  cast: Cast,
  date: (Int, Int, Phase),
  relatives: Int,
  delays_left: Int,
  outcomes: List<Outcome>,
  cousin: Cousin,
  sight: Sight,
  gifts: KnownGifts,
  is_cousins_turn: Bool,
  played_by: PlayedBy,  // with the computer's diary
}

// This doesn't call `Host.sight` or `Host.known_gifts`, so as not to share a slip in them.
fn Host.known(self) -> Known {
  Known {
    cast: @cast,
    date: (@game.year, @game.day, @game.phase),
    relatives: @game.relatives,
    delays_left: @game.delays_left,
    outcomes: @game.outcomes,
    cousin: @game.cousin,
    sight: @game.cousin.sight(@game.world.places),
    gifts: revealed(@gifts, @game.cousin.seen, @game.outcomes),
    is_cousins_turn: @game.is_waiting_for(:cousin),
    played_by: @played_by,
  }
}

// The text of each notice that reaches the cousin.
spec fn overheard_in(notices: [Notice]) -> [Text] {
  opaque
  notices.filter(notice => reaches_cousin(notice.audience)).map(notice => notice.text)
}

pub spec fn reaches_cousin(audience: Audience) -> Bool { audience is :everyone | :only(:cousin) }

pub proof fn look_shows_nothing_hidden(a: Host, b: Host) {
  require identical(a.known(), b.known())
  claim a.look(:cousin) == b.look(:cousin)
}

// Returns the reason, if the action is refused.
fn Host.attempt(edit self, role: Role, action: Action) -> Text? {
  @act(role, action) catch e { return e.reason }
  none
}

fn look_alike(a: Host, b: Host) -> ProofOnly<Bool> {
  (a_known, b_known) = (a.known(), b.known())
  proof_only(identical(a_known, b_known))
}

// Whether the cousin has been told the same of a step, if the games look alike before and after it.
fn is_told_the_same(a: Host, b: Host, looked_alike: ProofOnly<Bool>) -> ProofOnly<Bool> {
  still_look_alike = look_alike(a, b)
  proof_only(
    if looked_alike and still_look_alike { overheard_in(a.notices) == overheard_in(b.notices) }
  )
}

pub fn dealing_shows_nothing_hidden(
  relatives: [Text],
  opponent: Opponent,
  a_seed: Int,
  b_seed: Int,
) -> ProofOnly<Bool> {
  claim result

  is_told_the_same(
    Host(relatives, opponent, a_seed),
    Host(relatives, opponent, b_seed),
    proof_only(true),
  )
}

pub fn sending_shows_nothing_hidden(
  edit a: Host,
  edit b: Host,
  seat: Seat,
  parcel: Thing,
  to: Text,
) -> ProofOnly<Bool> fails nothing {
  proved require overheard_in(a.notices) == overheard_in(b.notices)
  claim result

  looked_alike = look_alike(a, b)
  a.act(:relative(seat), :send(parcel, to)) catch _ { return proof_only(true) }
  b.act(:relative(seat), :send(parcel, to)) catch _ { return proof_only(true) }
  is_told_the_same(a, b, looked_alike)
}

pub fn unsending_shows_nothing_hidden(edit a: Host, edit b: Host, seat: Seat) -> ProofOnly<Bool>
    fails nothing {
  proved require overheard_in(a.notices) == overheard_in(b.notices)
  claim result

  looked_alike = look_alike(a, b)
  a.act(:relative(seat), :unsend) catch _ { return proof_only(true) }
  b.act(:relative(seat), :unsend) catch _ { return proof_only(true) }
  is_told_the_same(a, b, looked_alike)
}

pub fn meddling_shows_nothing_hidden(edit a: Host, edit b: Host, trick: Trick) -> ProofOnly<Bool>
    fails nothing {
  proved require overheard_in(a.notices) == overheard_in(b.notices)
  claim result

  looked_alike = look_alike(a, b)
  a.act(:cousin, :meddle(trick)) catch _ { return proof_only(true) }
  b.act(:cousin, :meddle(trick)) catch _ { return proof_only(true) }
  is_told_the_same(a, b, looked_alike)
}

// Any other action adds nothing to what the cousin hears: packing, a whisper, `done`, or any action
// that's refused.
pub fn other_actions_tell_nothing(edit host: Host, role: Role, action: Action) -> ProofOnly<Bool>
    fails nothing {
  claim result

  refusal = host.attempt(role, action)
  if action is :send(_, _) | :unsend | :meddle(_) and refusal is none { return proof_only(true) }
  proof_only(overheard_in(host.notices) == overheard_in(old host.notices))
}

pub fn refusals_show_nothing_hidden(edit a: Host, edit b: Host, action: Action) -> ProofOnly<Bool>
    fails nothing {
  claim result

  looked_alike = look_alike(a, b)
  (a_refusal, b_refusal) = (a.attempt(:cousin, action), b.attempt(:cousin, action))

  // Only a trick's refusal depends on the post. Taking it by itself keeps the search short.
  prove if looked_alike and action is :meddle(_) { (a_refusal is none) == (b_refusal is none) }
  prove if looked_alike and action is :meddle(_) { a_refusal == b_refusal }
  proof_only(if looked_alike { a_refusal == b_refusal })
}

// With the same lots, the computer makes the same move in any two games that look alike.
pub proof fn computer_never_cheats(a: Host, b: Host, seed: Int) {
  require identical(a.known(), b.known())
  claim a.computers_action(seed) == b.computers_action(seed)
}

// The rules allow whatever it chooses, so its night is never stuck.
pub fn computer_is_never_refused(edit host: Host, seed: Int) -> ProofOnly<Bool> fails nothing {
  proved require host.is_waiting_for(:cousin)
  claim result

  refusal = host.attempt(:cousin, host.computers_action(seed))
  proof_only(refusal is none)
}

// `advance` is proved in three cases, since one search for them all is too long to be steady.

fn Host.has_post(self) -> Bool { @game.world.places.any((_, place) => place is :post(_)) }

// The cousin sees every parcel, so two games that look alike are in the same case.
pub fn both_or_neither_have_post(a: Host, b: Host) -> ProofOnly<Bool> {
  claim result

  is_alike = look_alike(a, b)
  proof_only(if is_alike { a.has_post() == b.has_post() })
}

pub fn dusk_shows_nothing_hidden(edit a: Host, edit b: Host) -> ProofOnly<Bool> fails nothing {
  proved require overheard_in(a.notices) == overheard_in(b.notices)
  require a.game.phase == :day, a.has_post(), b.has_post()
  claim result

  looked_alike = look_alike(a, b)
  a.advance()
  b.advance()
  is_told_the_same(a, b, looked_alike)
}

pub fn skipping_a_night_shows_nothing_hidden(edit a: Host, edit b: Host) -> ProofOnly<Bool>
    fails nothing {
  proved require overheard_in(a.notices) == overheard_in(b.notices)
  require a.game.phase == :day, not a.has_post(), not b.has_post()
  claim result

  looked_alike = look_alike(a, b)
  a.advance()
  b.advance()
  is_told_the_same(a, b, looked_alike)
}

pub fn dawn_shows_nothing_hidden(edit a: Host, edit b: Host) -> ProofOnly<Bool> fails nothing {
  proved require overheard_in(a.notices) == overheard_in(b.notices)
  require a.game.phase == :night
  claim result

  looked_alike = look_alike(a, b)
  a.advance()
  b.advance()
  is_told_the_same(a, b, looked_alike)
}
