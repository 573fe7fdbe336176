// What the claims of `Shave.advance` compare a tick with. The game never runs any of this. It looks
// like a copy of the tick, and has to stay one, so that a single slip can't change both.
part of shave

// The razor after the next tick's flight and sunshine, in which a fold has no say. Only claims use
// it, but the prover can't follow it as a spec fn.
fn Shave.razor_after(self, steering: Point) -> Razor {
  var next = self
  next.razor.fly(@comet.terrain, steering, @drift())
  next.razor.bask(if next.is_sheltered() { 0.0 } else { @warmth() })
  next.razor
}

// How far a spin turns the comet in a tick, in radians.
spec fn turn_in_a_tick(spin: Int) -> F64 {
  F64(spin) / F64(neck.safe_spin) * tau / safe_day * tick_seconds
}

// How long a lock will be after the next tick, if the blade misses it.
spec fn Shave.uncut_length(self, index: Int) -> Int {
  require 0 <= index < @hair.locks.size

  // Sinking can't pass for a cut, since it takes less than a pace.
  claim result > @hair.locks[index].length - 100

  if @outcome() is not none { return @hair.locks[index].length }
  speed = @comet.customer.vigor * @warmth()
  @hair.locks[index].length_after(growth(@comet.follicles, index, @sunward(), speed))
}
