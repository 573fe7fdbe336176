import ./booking
import ./customers { Regular }
import ./move { Move }

expect day_length(-tau / 16.0) == "A turn in 16 s" and day_length(0) == "Nearly still"

test "a neglected customer feels the cowlick where it is, once it's half grown" {
  var shave = booking.book(Regular.tuft.customer())
  expect itch(shave) is none
  while shave.outcome() is none { shave.advance(Move(anatomy.up(shave.razor.position))) }
  expect itch(shave) == "head"
  expect remark(shave) == "I said a little off the top."
}
