import ./entry { noon }

fn label_for(customer: Str, percent: Int, is_retouched: Bool = false) -> Label? {
  Label { customer, ended_at: noon(), percent, strokes: 0, is_retouched }
}

// Which of these go, once enough lost shaves have followed them to make 21.
fn going(first: [Label?]) -> List<Int> {
  surplus(first + List.filled(21 - first.size, label_for("Little Tuft", 0)))
}

test "of two equally good shaves, the later goes, though it isn't the oldest" {
  expect going([label_for("Little Tuft", 80), label_for("Little Tuft", 80)]) == [1]
}

test "a better shave takes a regular's place, unless it's retouched" {
  expect going([label_for("Little Tuft", 80), label_for("Little Tuft", 81)]) == [0]
  expect going([label_for("Little Tuft", 80), label_for("Little Tuft", 99, is_retouched: true)])
    == [1]
}

test "nothing spares a lost shave, a stranger's, a retouched one or a damaged entry" {
  expect going([]) == [0]
    and going([none]) == [0]
    and going([label_for("Stranger No. 7", 99)]) == [0]
  expect going([label_for("Auntie Sleet", 99, is_retouched: true)]) == [0]
}

expect going(Regular.all.map(it => label_for(it.title, 1))) == [5]
expect surplus([]) == [] and surplus(List.filled(20, none)) == []

type Small = Int where 0 <= it <= 6
data Visit { customer: Small, score: Small, is_retouched: Bool }

// This follows README.md's rule, for an album that has just got its twenty-first shave. It's kept
// apart from `surplus`, so that one slip can't change both.
fn first_to_go(labels: [Label]) -> Int {
  for index, label in labels {
    rivals = labels.filter(it => it.customer == label.customer and not it.is_retouched)
    best = rivals.sorted_by(it => (-it.percent, it.ended_at)).first()
    if label.customer.starts_with("Stranger") or label.percent == 0 or best != label {
      return index
    }
  }

  panic("there are only five regulars")
}

test "the album keeps what a plain model does, whether it's trimmed often or once" (
  visits: List<Visit>,
) {
  names = customers.everyone().map(it => it.name)
  var all = List<Label?>(), model = List<Label>()
  for i, visit in visits + visits.reversed() + visits + visits {
    label = Label {
      customer: names[visit.customer],
      ended_at: noon() + 1s * i,
      percent: visit.score * 15,
      strokes: 0,
      is_retouched: visit.is_retouched,
    }

    all.push(label)
    model.push(label)
    if model.size > 20 {
      expect surplus(model.map(it => some(it))) == [first_to_go(model)]
      _ = model.remove(first_to_go(model))
    }
  }

  for index in reverse surplus(all) { _ = all.remove(index) }
  expect all == model.map(it => some(it))
}
