// Which shaves the album holds. Labels are listed oldest first, with none for a damaged or
// unread entry.
import ./customers { Regular }
import ./entry { Label }

pub const capacity = 20

// The neck that an entry left to this customer, if it saved them and isn't retouched. Otherwise 0.
fn merit(label: Label?, customer: Str) -> Int {
  claim if label is some(it) and it.customer == customer and not it.is_retouched {
    result == it.percent
  } else {
    result == 0
  }

  known = label else return 0
  if known.customer == customer and not known.is_retouched { known.percent } else { 0 }
}

// Whether an entry is a regular's best saved shave. Of two equally good, the earlier is.
fn is_spared(labels: [Label?], index: Int) -> Bool {
  require 0 <= index < labels.size
  claim result == any regular in Regular.all {
    own = merit(labels[index], regular.title)
    own > 0 and every other, label in labels {
      merit(label, regular.title) < own or (merit(label, regular.title) == own and other >= index)
    }
  }

  Regular.all.any(regular => best_of(labels, regular.title) == index)
}

fn best_of(labels: [Label?], customer: Str) -> Int? {
  claim if result is some(best) {
    0 <= best < labels.size and merit(labels[best], customer) > 0 and every other, label in labels {
      merit(label, customer) < merit(labels[best], customer)
        or (merit(label, customer) == merit(labels[best], customer) and other >= best)
    }
  } else {
    every label in labels { merit(label, customer) <= 0 }
  }

  var best: Int? = none, most = 0
  for index, label in labels {
    invariant every other in 0..index { merit(labels[other], customer) <= most }
    invariant if best is some(found) {
      0 <= found < index
        and most == merit(labels[found], customer)
        and most > 0
        and every other in 0..found { merit(labels[other], customer) < most }
    } else {
      most == 0
    }

    if merit(label, customer) > most { (best, most) = (index, merit(label, customer)) }
  }

  best
}

// The positions of the entries that have to go, in order.
pub fn surplus(labels: [Label?]) -> List<Int> {
  claim every index in result { 0 <= index < labels.size and not is_spared(labels, index) }
  claim every i in 1..result.size { result[i - 1] < result[i] }

  // Just enough go to leave 20, and the oldest go first.
  claim result.size == min(
    max(labels.size - 20, 0),
    range_list(0, labels.size).count(i => not is_spared(labels, i)),
  )
  claim every index in result {
    every older in 0..index { result.has(older) or is_spared(labels, older) }
  }

  // However many go, no regular is left with a worse best shave.
  claim every regular in Regular.all {
    every index in result {
      lost = merit(labels[index], regular.title)
      lost <= 0 or any kept, label in labels {
        not result.has(kept) and merit(label, regular.title) >= lost
      }
    }
  }

  var going = List<Int>()
  for index in 0..labels.size {
    invariant every gone in going { gone < index }
    invariant every older in 0..index {
      going.has(older)
        or is_spared(labels, older)
        or (labels.size - going.size <= capacity and every gone in going { gone < older })
    }

    if labels.size - going.size > capacity and not is_spared(labels, index) { going.push(index) }
  }

  prove every regular in Regular.all {
    if best_of(labels, regular.title) is some(best) {
      is_spared(labels, best) and not going.has(best)
    }
  }

  going
}
