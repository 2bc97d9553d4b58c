// Simulated annealing makes random changes, and grows steadily less willing to keep one that makes
// things worse. This is the part that all such searches share.
import random { Rng }

// How much of its first temperature a search has left at its end. These were found by experiment.
pub table Cooling | final_fraction: F64 {
  over_moves      | 0.004
  over_shakes     | 0.05
}

pub fn Cooling.temperature(self, first_temperature: F64, step: Int, steps: Int) -> F64 {
  first_temperature * @final_fraction.pow(F64(step) / F64(steps))
}

// Says whether to keep a change that raises the cost by this much. One that doesn't raise it is
// always kept, and any other is the likelier to be, the higher the temperature.
pub fn accepts(rise: F64, temperature: F64, edit rng: Rng) -> Bool {
  rise <= -temperature * (1.0 - rng.float()).ln()
}

test "the temperature falls from the first one to its final fraction" {
  cooling = each(Cooling.all)
  expect cooling.temperature(8.0, 0, 10) == 8.0
  expect cooling.temperature(8.0, 5, 10) < cooling.temperature(8.0, 4, 10)
  expect cooling.temperature(8.0, 10, 10) == 8.0 * cooling.final_fraction
}

test "a change that's no worse is always kept, and a worse one less often as it gets colder" {
  var rng = random.new(1), kept_hot = 0, kept_cold = 0
  for _ in 0..100 {
    expect accepts(0.0, 0.1, edit rng) and accepts(-1.0, 0.1, edit rng)
    kept_hot += Int(accepts(1.0, 10.0, edit rng))
    kept_cold += Int(accepts(1.0, 0.5, edit rng))
  }

  expect 0 < kept_cold < kept_hot < 100
}
