// The reasons why the scorebook turns an entry down.
import ./court { Player }

pub type Refusal = not_on_roster(Player) | listed_twice(Player) | no_set_in_play | no_timeouts_left

pub Refusal is Shown {
  fn text(self) -> Text {
    match self {
      :not_on_roster(player) => "{player} isn't on the team's roster"
      :listed_twice(player) => "{player} is listed twice"
      :no_set_in_play => "no set is being played"
      :no_timeouts_left => "the team has no timeouts left in this set"
    }
  }
}
