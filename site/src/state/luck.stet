// Where a shoot's seed comes from. It's a port so that a test can know where the cameras will aim.
pub port Luck {
  seed() -> Int
}

pub data RealLuck {}

pub RealLuck is Luck {
  fn seed(self) -> Int { Random.below(1 << 30) }
}
