import ../rules/chair { held }

test "a rehearsal or an offer outlasts a pause, but not a jump or playing on" {
  var viewing = Viewing(held(:tuft, [:up]))
  for tick in [2400, 600] { viewing.ask_master(tick) }
  expect viewing.status == :rehearsing(2400) and not viewing.is_running()
  if each(false, true) {
    viewing.offer_earlier(2400)
    expect viewing.status == :offering(2100)
  }

  var paused = copy viewing, jumped = copy viewing, played = copy viewing
  paused.pause()
  jumped.jump_to(0)
  played.toggle_playing()
  expect paused.status == viewing.status and jumped.status == :paused and played.is_running()
}
