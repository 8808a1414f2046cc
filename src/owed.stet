// What's left to do when a decided container closes.

pub data Owed {
  closes: CloseCount,
  has_rule: Bool,  // Its inside rule has to give way to the one that it replaced.
}

// An unwrapped or dropped container opens none in the output, and a wrapped one opens two.
pub type CloseCount = u8 where it <= 2
