// What the customer says, and how the gauges are read out.
import math { tau }
import ./anatomy
import ./neck
import ./shave { Shave }
import ./hair
import ./orbit

// The customer mentions whatever the barber most needs to know.
pub fn remark(shave: Shave) -> Text {
  spin = shave.hair.spin().abs()
  if shave.outcome() == :saved { return "Is it over? Oh, do let me see!" }
  if shave.outcome() == :split { return "I said a little off the top." }
  if shave.tick == 0 { return shave.comet.customer.remark }
  if shave.razor.is_overheated {
    return "Your blade has folded! Cool it in the night, or in a cave."
  }

  if itch(shave) is some(place) {
    return "There's a cowlick in a cave in my {place}. I can feel it!"
  }

  if spin > neck.safe_spin { return "My neck! Mow the red ones, quickly!" }
  if spin > hair.even_spin { return "I feel lopsided. A little off the red, please." }
  if shave.razor.heat > 0.6 {
    return "That blade is getting warm. It's cooler on my night side."
  }

  "That's nice and even. Watch what the dawn brings up."
}

// Where there's a cowlick that's making more than its share of trouble.
fn itch(shave: Shave) -> Text? {
  for index, follicle in shave.comet.follicles {
    lock = shave.hair.locks[index]
    is_strong = follicle.is_cowlick and lock.length * 2 > lock.full_length
    if is_strong and lock.role(shave.hair.spin()) == :driving {
      return if follicle.root.y < anatomy.neck_y { "head" } else { "belly" }
    }
  }

  none
}

// The speed is in radians a second.
pub fn day_length(turning_speed: F64) -> Text {
  seconds = tau / turning_speed.abs()
  if seconds > 300.0 { "Nearly still" } else { "A turn in {seconds.round()} s" }
}

pub fn blade_state(shave: Shave, is_folded: Bool) -> Text {
  if shave.razor.is_overheated { return "Too hot to cut" }
  if is_folded { return "Folded" }
  if shave.is_sheltered() { "In the shade" } else { "In the sun" }
}

pub fn seconds_left(shave: Shave) -> Int {
  (shave.comet.last_tick() - shave.tick).ceil_div(orbit.ticks_per_second)
}

// A tick as the seconds since the shave began, to the nearest tenth.
pub fn moment(tick: Int) -> Text { "{(F64(tick) * orbit.tick_seconds).round_to(1)}" }

expect moment(2100) == "35" and moment(131) == "2.2"
