// The two sides of a match.

pub type Side = home | away

pub table Side.other(self) -> Side {
  :home => :away
  :away => :home
}

claim every side: Side { side.other() != side }

// One value for each side.
pub data Both<T> { home: T, away: T }

pub fn Both.of(self, side: Side) -> edit T {
  if side == :home { @home } else { @away }
}
