import random

test "a group overlaps what one of its members does" (seed: u32) {
  // The narrower spreads put many members at one site, which can't be split.
  var rng = random.new(u64(seed))
  spread = [1, 2, 3_000, 50_000][rng.below(4)]
  members = List.filled_by(rng.below(200), _ => random_signal(edit rng, spread))
  group = Group(copy members)
  for _ in 0..20 {
    signal = random_signal(edit rng, spread + 1_000)
    expect group.overlaps(signal) == members.any(member => overlap(signal, member))
  }
}

fn random_signal(edit rng: random.Rng, spread: Int) -> Signal {
  power = if rng.below(50) == 0 { 60 } else { rng.below(10) }
  Signal { x: -rng.below(spread), y: rng.below(spread), power, channel: rng.below(2) }
}
