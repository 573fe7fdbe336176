// The comets that come to the shop.

pub data Customer {
  name: Text,
  remark: Text,
  seed: Int,
  seconds: Int where 10 <= it <= 600,
  cowlicks: Int where 1 <= it <= 3,
  // How many paces a lock grows in a second, when the sun is at its nearest.
  vigor: F64,
}

pub table Regular | title: Str | seed: Int | seconds: Int | cowlicks: Int | vigor: F64
    | remark: Str {
  tuft      | "Little Tuft"    | 100 | 70  | 1 | 34.0 | "It's my first time round the sun."
  sleet     | "Auntie Sleet"   | 200 | 85  | 1 | 46.0 | "Just a tidy, dear. Nothing drastic."
  rime      | "Professor Rime" | 300 | 100 | 2 | 56.0 | "I've done the sums, and I don't like them."
  hoarfrost | "Lady Hoarfrost" | 400 | 110 | 2 | 68.0 | "Whole planets will be watching."
  grazer    | "Old Sungrazer"  | 500 | 120 | 3 | 80.0 | "Closer. I said closer."
}

pub fn Regular.customer(self) -> Customer {
  Customer {
    name: @title,
    remark: @remark,
    seed: @seed,
    seconds: @seconds,
    cowlicks: @cowlicks,
    vigor: @vigor,
  }
}

pub type Ticket = Int where 1000 <= it <= 9999

// A stranger, about whom everything follows from the number on the ticket.
pub fn walk_in(ticket: Ticket) -> Customer {
  Customer {
    name: "Stranger No. {ticket}",
    remark: "I was just passing. Can you fit me in?",
    seed: ticket * 100,
    seconds: 90 + ticket % 4 * 10,
    cowlicks: 1 + ticket % 3,
    vigor: F64(50 + ticket % 31),
  }
}
