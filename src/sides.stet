// The two sides of the fabric. side_rules.stet says which one faces the knitter.

pub type Side = right | wrong

pub fn Side.opposite(self) -> Side {
  if self is :right { :wrong } else { :right }
}

// What knitting something does to the side that faces the knitter.
pub type Turn = stays | over | to(Side)

pub fn Side.after(self, turn: Turn) -> Side {
  match turn {
    :stays => self
    :over => @opposite()
    :to(side) => side
  }
}

pub fn Turn.then(self, next: Turn) -> Turn {
  claim every side: Side { side.after(result) == side.after(self).after(next) }

  match (self, next) {
    (:to(side), _) => :to(side.after(next))
    (:over, :stays) => :over
    (:over, :over) => :stays
    else => next
  }
}

pub fn Turn.times(self, times: Size) -> Turn {
  if times == 0 { :stays } else if times % 2 == 1 { self } else { @then(self) }
}
