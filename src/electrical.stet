// The one kind of part that the likelihood's network is made of, and how two of them combine.

// A branch that's weaker than this changes nothing, and dividing by it could overflow.
const negligible_conductance = 1e-200

// A resistor in series with a battery.
pub data Branch<T> { conductance: T, voltage: T }

// Puts another branch in parallel with this one, and returns the power that their disagreement
// uses. The new voltage is found as a step from this branch's.
pub fn Branch.add_parallel<T: Smooth>(edit self, conductance: T, voltage: T) -> T {
  if conductance.real() < negligible_conductance { return 0.0 }

  gap = voltage - @voltage
  share = conductance / (@conductance + conductance)
  power = @conductance * share * gap * gap
  @conductance += conductance
  @voltage += share * gap
  power
}

// Does what `add_parallel` does, but steps from the stronger branch's voltage, which then keeps its
// digits even if it's near 0.
pub inline fn Branch.add_parallel_keeping_digits<T: Smooth>(
  edit self,
  conductance: T,
  voltage: T,
) -> T {
  if conductance.real() <= @conductance.real() { return @add_parallel(conductance, voltage) }
  weaker = replace(edit self, Branch { conductance, voltage })
  @add_parallel(weaker.conductance, weaker.voltage)
}
