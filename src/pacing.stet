// How fast lines are taken from each place in a room.
import rate_limit
import ./casting { max_players }
import ./command { Command }
import ./player { ClientId, Player, holder_of, position_of }

// Faster lines are slowed, so that one player can't flood another's outbox and cut them off.
pub const pace = rate_limit.BucketLimit { n: 10, per: 1s, burst: 50 }

// One for each position in a room's players, even an empty one.
pub type Allowances { buckets: List<rate_limit.Bucket> }

pub fn Allowances.new() -> Allowances {
  Allowances { buckets: List.filled(max_players, rate_limit.Bucket.full(pace, Clock.monotonic())) }
}

// Counts a line against the place that its client has, or is asking for. The allowance stays with
// the place, so that coming back on a new connection earns no fresh burst.
pub fn Allowances.count_line(
  edit self,
  players: [Player],
  client: ClientId,
  typed: Command,
) -> rate_limit.Decision {
  position: Int? = match typed {
    :join(_, _) => if players.size < max_players { players.size } else { none }
    :rejoin(_, ticket) => holder_of(players, ticket)
    else => position_of(players, client)
  }

  at = position else return :allowed  // It'll be refused, which nobody else hears.
  @buckets[at].try_take(pace, Clock.monotonic())
}
