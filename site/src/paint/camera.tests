// The apprentice again, this time with only a finger on a small screen.
import ../rules/apprentice { ticks_per_move }
import ../rules/booking
import ../rules/customers { everyone }
import ../rules/geometry { limited }
import ../rules/master { Master }
import ../rules/move { Move }
import ../rules/neck
import ../rules/razor
import ../rules/shave { Shave }

const screen = point(667, 340)

// He moves it four times a second, and in between it stays put while the camera moves on.
fn fly_by_finger(start: Shave, caution: F64) -> Shave {
  var shave = start, teacher = Master(), finger = point(0, 0)
  var lens = chasing(start.razor.position, 0, 0)
  while shave.outcome() is none {
    barber = lens.on_screen(shave.razor.position, screen)
    glide = shave.razor.velocity * (caution / razor.top_speed)
    aim = barber + turned(limited(teacher.steer(shave), 1) - glide, -lens.angle) * 160.0
    if shave.tick % ticks_per_move == 0 {
      finger = point(aim.x.clamp(0.0, screen.x), aim.y.clamp(0.0, screen.y))
    }

    shave.advance(Move(turned((finger - barber) / 110.0, lens.angle)))
    goal = chasing(shave.razor.position, shave.dizziness(), shave.seconds())
    lens.ease_toward(goal, 1.0 / 60.0 / 0.16)
  }

  shave
}

test "every customer can be saved with the pointer alone" {
  set_time_limit(10m)
  start = booking.book(everyone()[each(0..104)])
  expect any attempt in 0..10 {
    neck.percent_sound(fly_by_finger(start, 0.15 + 0.03 * F64(attempt)).damage) >= 50
  }
}
