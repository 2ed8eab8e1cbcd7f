// The two sides of a game.

// The home side is whoever made the challenge.
pub type Side = home | away

pub table Side.other(self) -> Side {
  :home => :away
  :away => :home
}

claim every side: Side { side.other() != side }

// One value for each side.
pub data Pair<T> { home: T, away: T }

pub fn Pair.get(self, side: Side) -> read T {
  if side is :home { @home } else { @away }
}
