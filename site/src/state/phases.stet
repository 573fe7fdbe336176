// The states that the game can be in. There's always one Phase and one Attempt.
import ../rules/master { Master }
import ./viewing { Viewing }

// In the shop, the master is at work behind the menu. A shave is ready until the player first
// steers, and its farewell is a last look at the whole comet. A replay is begun from the mirror,
// and has a shave of its own, so the one in the chair stays as it ended.
pub type Phase = shop | ready | flying | paused | farewell | mirror | replay(Viewing)

// Whose shave is in the chair.
pub type Attempt =
  // This is a lesson, unless it's in the shop. It's never ready, since he waits for nobody.
  | by_master(Master)
  // The player is flying it, and it has a handover if it was taken up from a replay.
  | by_player(Handover?)
  // The player flew it to its end at this moment, and it was sent to the album.
  | ended(Moment)
  | from_album

// The moment at which the razor was handed back, and how much of the neck the master would leave.
pub data Handover { tick: Int, percent: Int }
