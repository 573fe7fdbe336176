import ../rules/customers { Regular }
import ../rules/shave { spinning }

fn worry_at(spin: Int) -> F64 { worry_of(spinning(Regular.tuft.customer(), spin)) }

test "the safe spin worries a customer equally either way round, and more than a still comet does" {
  expect worry_at(4_400_000) == worry_at(-4_400_000)
  expect worry_at(4_400_000) > worry_at(0) + 0.1
}

test "the faster an uneven comet spins, the more worried it is, up to half again the safe spin" {
  way = each(1, -1)
  worries = [0, 2_000_001, 3_000_000, 4_400_000, 5_500_000, 6_600_000].map(it => worry_at(way * it))
  expect every i in 1..worries.size { worries[i - 1] < worries[i] }
}
