// The reasons why the scorebook turns an entry down.
import ./court { Player }

pub type Refusal =
  | not_on_roster(Player)
  | listed_twice(Player)
  | no_set_in_play
  | set_in_play
  | lineup_missing
  | match_is_over
  | no_timeouts_left
  | no_substitutions_left
  | not_on_court(Player)
  | already_on_court(Player)
  | wrong_place(incoming: Player, holder: Player)
  | only_starter_returns(starter: Player, outgoing: Player)
  | pair_is_finished(starter: Player)
  | hurt(Player)
  | pair_ended_by_injury(holder: Player)
  | libero_in_substitution(Player)
  | libero_in_injury(Player)
  | replaced_by_libero(outgoing: Player)
  | returns_by_libero_out(incoming: Player)
  | not_a_libero(Player)
  | libero_in_front_row(outgoing: Player)
  | libero_may_not_serve
  | libero_serves_elsewhere(holder: Player)
  | no_libero_on_court

pub Refusal is Shown {
  fn text(self) -> Text {
    match self {
      :not_on_roster(player) => "{player} isn't on the team's roster"
      :listed_twice(player) => "{player} is listed twice"
      :no_set_in_play => "no set is being played: each starts with both lineups and the first serve"
      :set_in_play => "the set is still being played"
      :lineup_missing => "both teams need a lineup for this set before its first serve"
      :match_is_over => "the match is over"
      :no_timeouts_left => "the team has no timeouts left in this set"
      :no_substitutions_left => "the team has no substitutions left in this set"
      :not_on_court(player) => "{player} isn't on court"
      :already_on_court(player) => "{player} is already on court"
      :wrong_place(incoming, holder) =>
        "{incoming} may only return to her original place in the order, which {holder} holds"
      :only_starter_returns(starter, outgoing) => "only {starter} may come in for {outgoing}"
      :pair_is_finished(starter) => "{starter} has been out and come back, which ends her pair"
      :hurt(player) => "{player} was hurt, and can't come in again in this set"
      :pair_ended_by_injury(holder) =>
        "{holder} came in for a hurt player, so her place has no more substitutions in this set"
      :libero_in_substitution(player) => "{player} is a libero, and can't be in a substitution"
      :libero_in_injury(player) => "{player} is a libero, and can't be in an injury entry"
      :replaced_by_libero(player) => "the libero is in for {player}, and has to go out first"
      :returns_by_libero_out(player) =>
        "the libero is in for {player}: to bring {player} back, enter \"libero TEAM out\""
      :not_a_libero(player) => "{player} isn't a libero in this set"
      :libero_in_front_row(outgoing) => "{outgoing} is in the front row, where a libero can't play"
      :libero_may_not_serve => "a libero may not serve in this league"
      :libero_serves_elsewhere(holder) =>
        "in this set a libero may only serve in the place that {holder} holds"
      :no_libero_on_court => "the team has no libero on court"
    }
  }
}
