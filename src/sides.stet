// The two sides of the fabric.

pub type Side = right | wrong

pub fn Side.opposite(self) -> Side {
  if self is :right { :wrong } else { :right }
}
