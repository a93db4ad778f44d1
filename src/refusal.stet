// The reasons why the scorebook turns an entry down.
import ./court { Player }

pub type Refusal = not_on_roster(Player) | listed_twice(Player)

pub Refusal is Shown {
  fn text(self) -> Text {
    match self {
      :not_on_roster(player) => "{player} isn't on the team's roster"
      :listed_twice(player) => "{player} is listed twice"
    }
  }
}
