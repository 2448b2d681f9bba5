import test_tabs { BrowserTab, css, open_blank_tab, open_tab, role, wait }

import ../helpers {
  click_outside, expect_fits, expect_held_at, finished, go_back, is_paused, leave_the_window,
  pictures_taken, practice, put_finger, swallow_at, take_off,
}

with test_tabs

test "a pause stops the bird and the shutters, and takes nothing away" {
  key = each("p", "escape")
  tab = take_off()
  wait(6s)
  tab.press(key)
  (place, countdown) = (swallow_at(tab), tab.texts(css(".countdown")))
  wait(1m)
  expect is_paused(tab)
  expect swallow_at(tab) == place and tab.texts(css(".countdown")) == countdown
  tab.click("Keep flying")
  wait(3s)
  expect pictures_taken(tab) == 1
  wait(1500ms)
  expect pictures_taken(tab) == 2
}

test "Shift and P pauses too, and P doesn't end the pause" {
  tab = take_off(frame_rate: 10)
  wait(1s)
  tab.press("shift+p")
  expect is_paused(tab)
  tab.press("p")
  wait(1s)
  expect is_paused(tab) and tab.texts(css(".countdown")) == ["4.5"]
}

test "P does nothing on the first screen or in an album" {
  is_in_album = each(false, true)
  tab = if is_in_album { finished() } else { open_tab("/") }
  before = tab.screen()
  tab.press("p")
  expect not is_paused(tab) and tab.screen() == before
}

test "Back to the square gives up a round, even one that has all its pictures or is held" {
  tab = take_off(frame_rate: 10)
  wait(29s)
  tab.press("p")
  tab.click("Back to the square")
  expect tab.texts(css(".outing small"))[0] == "6 pictures" and not tab.is_visible("Last album")

  tab.click("Take off")
  wait(3s)
  go_back(tab)
  tab.press("p")
  tab.click("Back to the square")

  // Left to fly straight, she'd stay 2 m up.
  wait(2s)
  expect not tab.is_visible("Go") and swallow_at(tab).y > 2.5
}

test "leaving the tab pauses the round" {
  tab = take_off()
  tab.hide()
  wait(10s)
  tab.show()
  expect is_paused(tab) and pictures_taken(tab) == 0
}

test "starting over empties the film" {
  tab = take_off()
  wait(6s)
  tab.click("Pause")
  tab.click("Start over")
  expect pictures_taken(tab) == 0 and tab.texts(css(".countdown")) == ["5.5"]
  expect tab.texts(css(".total")) == ["★ 0 of 18"]
}

test "the pause's four buttons show whole, and so does the longest bar with Go in it" {
  set_time_limit(180s)
  tab = take_off(outing: "Lanterns", frame_rate: 10)
  wait(5s)
  tab.press("p")
  expect_fits(tab, "dialog", "h2, p, button", 7)
  tab.click("Back two seconds")
  expect_fits(tab, ".bar", "button, .total, .film li", 17)
}

test "a click to come back to the window doesn't end the pause" {
  set_time_limit(120s)
  tab = take_off(frame_rate: 10)
  wait(5s)
  leave_the_window(tab)
  click_outside(tab, ".paused")
  wait(2s)
  expect is_paused(tab) and tab.texts(css(".total")) == ["★ 0 of 18"]
  tab.click("Back two seconds")
  expect_held_at(tab, 4.3, 2.0, "2.5", "★ 0 of 18")

  tab.click("Go")
  wait(2s)
  leave_the_window(tab)
  click_outside(tab, ".paused")
  expect is_paused(tab)
  tab.press("escape")
  wait(1s)
  expect not is_paused(tab) and tab.texts(css(".total")) == ["★ 3 of 18"]
}

// What a player may do in a pause without choosing anything.
type Fidget =
  | click_outside
  | double_click_outside
  | right_click_outside
  | tap_outside
  | click_the_words
  | drag_out_of_the_box
  | leave_the_window
  | press_other_keys

fn Fidget.act(self, tab: BrowserTab) {
  match self {
    :click_outside => click_outside(tab, ".paused")
    :double_click_outside => {
      tab.point_at(css(".paused"), -60.0, 40.0)
      tab.double_click(css(".paused"))
    }
    :right_click_outside => {
      tab.point_at(css(".paused"), 40.0, 300.0)
      tab.right_click(css(".paused"))
    }
    :tap_outside => {
      tab.finger_down(css(".paused"), 40.0, -40.0)
      tab.finger_up()
    }
    :click_the_words => tab.click(css(".paused h2"))
    :drag_out_of_the_box => {
      tab.hover(css(".paused h2"))
      tab.pointer_down()
      tab.point_at(css(".paused"), 40.0, -40.0)
      tab.pointer_up()
    }
    :leave_the_window => leave_the_window(tab)
    :press_other_keys => for key in ["w", "left", "q", "backspace"] { tab.press(key) }
  }
}

test "nothing but a choice ends a pause, even with the key that asked for it still down" {
  set_time_limit(120s)
  key = each("escape", "p", "enter")
  tab = take_off(frame_rate: 10)
  wait(1s)
  tab.focus("Pause")
  tab.key_down(key)
  for fidget in Fidget.all {
    fidget.act(tab)
    tab.key_repeat(key)
    wait(200ms)
    expect is_paused(tab) and tab.texts(css(".countdown")) == ["4.5"]
    expect tab.is_focused("Keep flying")
  }
}

// Each choice is made with 4.5 s to go, and these are the countdowns half a second later.
test "after a click outside, the keyboard still makes each of the five choices" {
  set_time_limit(120s)
  (keys, countdown) = each(
    ("escape", "4.0"),
    ("enter", "4.0"),
    ("shift+tab enter", "5.5"),
    ("shift+tab shift+tab space", "5.0"),
    ("shift+tab shift+tab shift+tab enter", ""),
  )

  tab = take_off(frame_rate: 10)
  wait(1s)
  tab.press("p")
  click_outside(tab, ".paused")
  expect is_paused(tab)
  for key in keys.words() { tab.press(key) }
  wait(500ms)
  expect not is_paused(tab) and tab.texts(css(".countdown")).join("") == countdown
}

test "one Escape pauses with the mouse left on Pause, before Marisol has her picture" {
  set_time_limit(120s)
  tab = take_off(frame_rate: 10)
  tab.resize(1366, 768)
  wait(3s)
  tab.click("Pause")
  tab.press("enter")

  // A browser notices by itself that the mouse is on Pause again, but a test's has to be told.
  tab.hover("Pause")
  wait(1200ms)
  expect tab.texts(css(".countdown")) == ["1.3"] and tab.is_visible(role(:tooltip))
  tab.press("escape")
  wait(2s)
  expect is_paused(tab) and pictures_taken(tab) == 0
}

test "one Escape pauses with the mouse left where it clicked Take off, on a phone held sideways" {
  set_time_limit(120s)
  tab = open_tab("/")
  tab.set_frame_rate(10)
  tab.resize(844, 390)
  tab.click("Sound")
  clicked = tab.bounding_box("Take off")
  tab.click("Take off")
  expect tab.bounding_box("Guides").overlaps(clicked)
  wait(4200ms)
  expect tab.is_visible(role(:tooltip))
  tab.press("escape")
  wait(2s)
  expect is_paused(tab) and pictures_taken(tab) == 0
}

// Every tool in the bar is tried, so one that's added later is too.
test "wherever the mouse or the focus rests, the first Escape or P pauses, and Escape resumes" {
  set_time_limit(180s)
  is_practice = each(false, true)
  tab = if is_practice { finished() } else { take_off(frame_rate: 10) }
  if is_practice { practice(tab, 1) }
  tab.set_frame_rate(2)
  controls = List.filled_by(
    tab.bounding_boxes(css(".tools button")).size,
    i => css(".tools button:nth-child({i + 1})"),
  )

  var tooltips_seen = 0
  for (is_mouse, key) in [(true, "escape"), (false, "escape"), (true, "p"), (false, "p")] {
    for control in controls {
      if tab.is_visible("Go") { tab.press_in("Go", "enter") }
      tab.hover(css(".total"))
      if is_mouse { tab.hover(control) } else { tab.focus(control) }
      wait(1s)
      tooltips_seen += tab.count(role(:tooltip))

      tab.key_down(key)
      for _ in 0..3 {
        expect is_paused(tab)
        wait(400ms)
        tab.key_repeat(key)
      }

      tab.key_up(key)
      expect is_paused(tab)
      tab.key_down("escape")
      for _ in 0..3 {
        expect not is_paused(tab)
        wait(400ms)
        tab.key_repeat("escape")
      }

      tab.key_up("escape")
      tab.press("p")
      tab.press_in("Start over", "enter")
    }
  }

  expect tooltips_seen == 4 * controls.size
}

fn take_off_on_a_phone(width: Int, height: Int) -> BrowserTab {
  tab = open_blank_tab()
  tab.add_touch_screen()
  tab.resize(width, height)
  tab.visit("/")
  tab.set_frame_rate(10)
  tab.tap("Sound")
  tab.tap("Take off")
  tab
}

test "a second finger pauses while the first is steering" {
  set_time_limit(120s)
  (width, height) = each((390, 800), (844, 390))
  tab = take_off_on_a_phone(width, height)
  wait(1s)
  put_finger(tab, 0.0, 3.7)
  wait(2s)
  tab.finger_down("Pause", 20.0, 20.0, finger: 2)
  tab.finger_up(finger: 2)
  expect is_paused(tab)
  tab.finger_up()
  wait(5s)
  expect is_paused(tab) and pictures_taken(tab) == 0
  tab.tap("Keep flying")
  expect not is_paused(tab) and tab.texts(css(".countdown")) == ["2.5"]
  wait(1s)
  expect tab.texts(css(".countdown")) == ["1.5"]
}

// The first finger steers, and the second is on Pause.
type Touch = steer | slide | let_go | touch_pause | lift_from_pause | press_p

const ways_to_pause: List<List<Touch>> = [
  [:steer, :touch_pause, :lift_from_pause, :let_go],
  [:steer, :touch_pause, :let_go, :lift_from_pause],
  [:steer, :touch_pause, :lift_from_pause, :slide, :let_go],
  [:touch_pause, :lift_from_pause],
  [:steer, :press_p, :let_go],
]

// No time passes while a finger is down, so she's never steered.
test "a touch on Pause pauses, and fingers that were down before a pause do nothing more" {
  set_time_limit(180s)

  // In the last of these windows, one of the pause's buttons comes up under the finger on Pause.
  (width, height) = each((390, 800), (844, 390), (480, 270))
  tab = take_off_on_a_phone(width, height)
  wait(1s)
  tab.press("p")
  (stage, buttons) = (tab.bounding_box(css(".action")), tab.bounding_boxes(css(".paused button")))
  tab.press("escape")

  // The first finger is where the pause's first button will be.
  scale = 1200.0 / stage.width
  x = (buttons[0].x + buttons[0].width - 10.0 - stage.x) * scale
  y = (buttons[0].y + 10.0 - stage.y) * scale
  for touches in ways_to_pause {
    for touch in touches {
      match touch {
        :steer => tab.finger_down(css(".action"), x, y)
        :slide => tab.finger_move(css(".paused"), 100.0, -20.0)
        :let_go => tab.finger_up()
        :touch_pause => tab.finger_down("Pause", 20.0, 10.0, finger: 2)
        :lift_from_pause => tab.finger_up(finger: 2)
        :press_p => tab.press("p")
      }
    }

    countdown = tab.texts(css(".countdown"))
    wait(1s)
    expect is_paused(tab) and tab.texts(css(".countdown")) == countdown
    tab.tap("Keep flying")
    wait(400ms)
    expect not is_paused(tab) and swallow_at(tab).y.is_near(2.0, 0.01)
  }

  expect tab.texts(css(".countdown")) == ["2.5"]
}
