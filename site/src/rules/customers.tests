// Tests go through them by `each(0..104)`, which has to grow if the shop's custom does.
expect everyone().size == 104 and Ticket.of(100) is none

// The album knows a customer by name.
expect Set.of(everyone().map(it => it.name)).size == 104
