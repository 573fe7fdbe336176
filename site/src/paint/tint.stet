// A lock takes a color at once, but fades back to gray, so that it can't flicker at the even limit.
import ../rules/hair { Role }
import ./ink { Ink }

const fading_seconds = 0.5

// The color that a lock last had, and how much of it is left, from 0 to 1.
pub data Tint { role: Role = :resting, strength: F64 = 0.0 }

// The tint of a lock that has this role now, some seconds later.
pub fn Tint.after(self, role: Role, seconds: F64) -> Tint {
  claim if role != :resting { result.role == role and result.strength == 1.0 }

  if role != :resting { return Tint { role, strength: 1.0 } }
  Tint { role: @role, strength: max(@strength - seconds / fading_seconds, 0.0) }
}

pub fn Tint.color(self) -> Ink { ink.gray.toward(ink.ink_for(@role), @strength) }

pub fn Tint.grayness(self) -> F64 {
  if @role == :resting { 1.0 } else { 1.0 - @strength }
}

test "a lock takes a color at once, and is gray again half a second after losing it" {
  (role, other) = each((Role.driving, Role.braking), (Role.braking, Role.driving))
  var tint = Tint {}.after(role, 0)
  expect tint.color() == ink.ink_for(role)
  for left in [0.75, 0.5, 0.25, 0.0, 0.0] {
    tint = tint.after(:resting, 0.125)
    expect tint.color() == ink.gray.toward(ink.ink_for(role), left)
    expect tint.after(other, 0).color() == ink.ink_for(other)
  }
}

test "a lock that switches eleven times in a second stays nearly red" {
  var tint = Tint {}
  for frame in 0..60 {
    tint = tint.after(if frame * 11 / 60 % 2 == 0 { :driving } else { :resting }, 1.0 / 60.0)
    expect tint.role == :driving and tint.strength > 0.75
  }
}
