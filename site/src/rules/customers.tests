// The five regulars, and then the ninety-nine strangers.
pub fn everyone() -> List<Customer> {
  Regular.all.map(it => it.customer()) + List.filled_by(99, i => walk_in(i + 1))
}

// Tests go through them by `each(0..104)`, which has to grow if the shop's custom does.
expect everyone().size == 104 and Ticket.of(100) is none
