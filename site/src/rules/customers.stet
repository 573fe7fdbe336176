// The comets that come to the shop.

pub type Looks = freckles | lashes | spectacles | pearls | whiskers

pub data Customer {
  name: Text,
  remark: Text,
  looks: Looks,
  seed: Int,
  seconds: Int where 10 <= it <= 600,
  cowlicks: Int where 1 <= it <= 3,
  // How many paces a lock grows in a second, when the sun is at its nearest.
  vigor: F64,
}

pub table Regular | title: Str | seed: Int | seconds: Int | cowlicks: Int | vigor: F64
    | remark: Str {
  tuft      | "Little Tuft"    | 159 | 70  | 1 | 67.0  | "It's my first time round the sun."
  sleet     | "Auntie Sleet"   | 226 | 85  | 1 | 80.0  | "Just a tidy, dear. Nothing drastic."
  rime      | "Professor Rime" | 303 | 100 | 2 | 85.0  | "I've done the sums, and I don't like them."
  hoarfrost | "Lady Hoarfrost" | 434 | 110 | 2 | 96.0  | "Whole planets will be watching."
  grazer    | "Old Sungrazer"  | 929 | 120 | 3 | 110.0 | "Closer. I said closer."
}

pub fn Regular.customer(self) -> Customer {
  Customer {
    name: @title,
    remark: @remark,
    looks: Looks.all[Int(self)],
    seed: @seed,
    seconds: @seconds,
    cowlicks: @cowlicks,
    vigor: @vigor,
  }
}

pub type Ticket = Int where 1 <= it <= 99

// Each ticket has a thousand seeds, and starts at one whose comet is known to pass its rehearsal,
// so that booking doesn't keep the page waiting. README.md says how to find them again.
const known_seeds = [
  8, 2, 1, 3, 0, 1, 6, 1, 0, 1, 1, 0, 8, 0, 12, 1, 5, 2, 0, 0, 5, 0, 4, 0, 5, 2, 5, 0, 14, 6, 1,
  0, 3, 0, 0, 0, 6, 0, 6, 0, 11, 0, 1, 0, 3, 0, 2, 1, 4, 2, 3, 1, 1, 0, 0, 1, 8, 0, 2, 1, 3, 0, 4,
  1, 0, 1, 1, 0, 3, 3, 3, 0, 1, 9, 0, 4, 7, 1, 2, 1, 3, 1, 0, 1, 0, 1, 16, 0, 10, 0, 4, 0, 0, 0,
  3, 2, 5, 2, 9,
]

// A stranger, about whom everything follows from the number on the ticket.
pub fn walk_in(ticket: Ticket) -> Customer {
  Customer {
    name: "Stranger No. {ticket}",
    remark: "I was just passing. Can you fit me in?",
    looks: Looks.all[ticket % Looks.all.size],
    seed: ticket * 1000 + known_seeds[ticket - 1],
    seconds: 80 + ticket % 3 * 10,
    cowlicks: 1 + ticket % 2,
    vigor: F64(76 + ticket % 17),
  }
}

// The five regulars, and then the ninety-nine strangers.
pub fn everyone() -> List<Customer> {
  Regular.all.map(it => it.customer()) + List.filled_by(99, i => walk_in(i + 1))
}
