import json { Json }

pub type Side = left | right
pub Side is Json

pub table Side.other(self) -> Side {
  :left  => :right
  :right => :left
}

// A path in one of the two folders.
pub data Place { side: Side, path: Text }
pub Place is Json

// A value for each of the two folders.
pub data Sided<T> { left: T, right: T }
pub Sided<T: Json> is Json

pub fn Sided.by<T>(make: fn(Side) -> T) -> Sided<T> {
  Sided { left: make(:left), right: make(:right) }
}

pub fn Sided.at(self, side: Side) -> edit T {
  if side is :left { @left } else { @right }
}
