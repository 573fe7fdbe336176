// Taps on buttons, with and without other fingers on the screen.
import test_tabs { BrowserTab, becomes_true, css, wait }
import ../helpers/albums { open_newest, stock }
import ../helpers/flying { choose, is_folded, let_camera_settle, reading }
import ../helpers/tabs { one_frame, open_phone }
import ../rules/chair { held }
import ../rules/entry { Entry, noon }

with test_tabs

fn seat_on_phone() -> BrowserTab {
  tab = open_phone(390, 844)
  choose(tab, "Little Tuft")
  tab
}

fn tap_with_second(tab: BrowserTab, button: Str) {
  tab.finger_down(button, 20, 20, finger: 2)
  tab.finger_up(finger: 2)
}

test "a second finger turns the sound off and pauses, while the first steers or folds" {
  set_time_limit(5m)
  is_steering = each(true, false)
  tab = seat_on_phone()
  let_camera_settle()
  if is_steering {
    tab.finger_down(css("#stage"), 380, 250)
  } else {
    tab.finger_down("Fold", 20, 20)
  }

  wait(one_frame)
  tap_with_second(tab, "Turn the sound off")
  expect tab.is_visible("Turn the sound on")
  expect if is_steering {
    becomes_true(10s, () => reading(tab, "Blade") == "In the shade")
  } else {
    is_folded(tab)
  }

  tap_with_second(tab, "Pause")
  expect tab.is_visible("Paused")
  orbit = reading(tab, "Orbit")
  tab.finger_up()
  wait(2s)
  expect tab.is_visible("Paused") and reading(tab, "Orbit") == orbit
}

test "one finger's tap changes the sound once, and a steering finger that lifts on Pause doesn't pause" {
  set_time_limit(120s)
  tab = seat_on_phone()
  tab.tap("Turn the sound off")
  wait(1s)
  expect tab.is_visible("Turn the sound on")
  for is_alone in [true, false] {
    if not is_alone { tab.finger_down("Fold", 20, 20, finger: 2) }
    tab.finger_down(css("#stage"), 380, 250)
    tab.finger_move("Pause", 20, 20)
    tab.finger_up()
    wait(1s)
    expect not tab.is_visible("Paused")
  }
}

// When another finger is moving over the picture, as against the tap.
type Company = never_there | throughout | at_its_start | in_its_middle | at_its_end

fn tap_in(company: Company, tab: BrowserTab, button: Str) {
  stage = css("#stage")
  if company is :throughout | :at_its_start { tab.finger_down(stage, 300, 300) }
  tab.finger_down(button, 20, 20, finger: 2)
  if company is :in_its_middle | :at_its_end { tab.finger_down(stage, 300, 300) }
  if company != :never_there { tab.finger_move(stage, 100, 200) }
  if company is :at_its_start | :in_its_middle { tab.finger_up() }
  tab.finger_up(finger: 2)
  wait(one_frame)
  if company is :throughout | :at_its_end { tab.finger_up() }
  wait(750ms)
}

test "each button of a flight, a lesson or a replay answers a tap once, whatever another finger does" {
  set_time_limit(10m)
  tab = open_phone(390, 844)
  stock(tab, [Entry(held(:tuft, [:up]), noon())])
  for company in Company.all {
    open_newest(tab)
    tab.click("Watch it again")

    // Each step has a button, what then shows, and any button to click to go on.
    steps: List<(Str, Str, Str?)> = [
      ("Pause", "Play", none),
      ("Play", "Pause", none),
      ("Back to the mirror", "Little Tuft came apart", "Watch it again"),
      ("Take it from here", "Fold", none),
      ("Turn the sound off", "Turn the sound on", none),
      ("Pause", "Paused", "Watch the master"),
      ("Turn the sound on", "Turn the sound off", none),
      ("My turn", "Little Tuft is in the chair", "Pause"),
    ]
    for (button, answer, next) in steps {
      tap_in(company, tab, button)
      expect tab.is_visible(answer)
      if next is some(onward) { tab.click(onward) }
    }

    tab.click("Back to the shop")
  }
}

test "with a thumb left on the picture, the pause menu answers too, but no finger that slides off does" {
  set_time_limit(120s)
  tab = seat_on_phone()
  tab.finger_down(css("#stage"), 380, 250)
  tab.finger_down("Pause", 20, 20, finger: 2)
  tab.finger_move("Pause", -80, -200, finger: 2)
  tab.finger_up(finger: 2)
  expect not tab.is_visible("Paused")
  tap_with_second(tab, "Pause")
  wait(1s)
  expect tab.is_visible("Paused")
  tap_with_second(tab, "Carry on")
  expect not tab.is_visible("Paused")
}

test "a pinch with one finger on a customer seats nobody" {
  set_time_limit(120s)
  tab = open_phone(390, 844)
  title = css(".shop h1")
  tab.finger_down("Little Tuft", 20, 20)
  tab.finger_down(title, 100, 10, finger: 2)
  tab.finger_move(title, 250, -150, finger: 2)
  for finger in [1, 2] { tab.finger_up(finger: finger) }
  wait(1s)
  expect tab.is_visible("Who's next?")
}
