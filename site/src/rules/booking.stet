// Every comet can be saved, because none is seated until the master has saved it in a rehearsal.
import ./anatomy
import ./comet { Comet }
import ./customers { Customer }
import ./master { Master }
import ./move { Move }
import ./neck
import ./shave { Shave }

// The master has to leave the neck's gauge this high, so that a player has room for mistakes.
const margin_percent = 70

// Tries one comet after another for the customer, until one both needs a barber and can be saved.
pub fn book(customer: Customer) -> Shave {
  claim rehearse(result).outcome() == :saved
  claim neck.percent_sound(rehearse(result).damage) >= 70
  claim identical(result.comet.customer, customer) and result.is_untouched()

  var seed = customer.seed
  loop {
    shave = Shave(Frozen.of(Comet(customer, seed)))
    ending = rehearse(shave)
    is_saved = ending.outcome() == :saved and neck.percent_sound(ending.damage) >= margin_percent
    if is_saved and neglect(shave).outcome() == :split { return shave }
    seed += 1
  }
}

// How the shave ends if the master flies it.
pub fn rehearse(start: Shave) -> Shave {
  claim identical(result.comet, start.comet) and result.outcome() is not none

  var shave = start, barber = Master()
  while shave.outcome() is none { shave.advance(Move(barber.steer(shave))) }
  shave
}

// How the shave ends if the barber stays up out of the way.
fn neglect(start: Shave) -> Shave {
  var shave = start
  while shave.outcome() is none { shave.advance(Move(anatomy.up(shave.razor.position))) }
  shave
}
