// One value for each of the two fragments, in the order that they were named.
pub type Side = first | second

pub data Both<T> { first: T, second: T }

pub fn Side.other(self) -> Side {
  claim result != self

  if self is :first { :second } else { :first }
}

pub fn Both.on(self, side: Side) -> read T {
  claim if side is :first { identical(result, @first) } else { identical(result, @second) }

  if side is :first { @first } else { @second }
}

pub fn Both.edit_on(self, side: Side) -> edit T {
  if side is :first { @first } else { @second }
}
