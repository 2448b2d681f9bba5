import test_tabs { css, wait }

import ../helpers { facing, go_back, is_within_3_cm, swallow_at, take_off, words_cover_her }

with test_tabs

test "a skim ripples the water in every viewfinder, until it calms" {
  tab = take_off()
  tab.key_down("down")
  wait(1s)
  expect tab.texts(css(".viewfinder .verdict")) == ["Ripples", "Ripples", "Ripples", "Ripples"]
  expect tab.count(css(".ring")) > 0 and tab.count(css(".rippled")) == 5
  expect tab.count(css(".mirrored-bird")) == 0

  tab.key_up("down")
  tab.key_down("up")
  wait(3500ms)
  expect not tab.is_visible("Ripples") and tab.count(css(".mirrored-bird")) == 5
  expect tab.count(css(".ring")) == 0 and tab.count(css(".rippled")) == 0
}

test "a picture that's taken in the ripples earns nothing, and says so" {
  tab = take_off()
  wait(3s)
  tab.key_down("down")
  wait(2600ms)
  expect tab.texts(css(".award")) == ["☆☆☆ Ripples"]
  wait(1500ms)
  expect tab.count(css(".award")) == 0
}

test "after going back in Lanterns, the last picture's words don't cover her" {
  tab = take_off(outing: "Lanterns", frame_rate: 10)
  tab.resize(844, 390)
  wait(6500ms)
  go_back(tab)
  expect is_within_3_cm(swallow_at(tab), 5.16, 3.5)
  expect facing(tab, ".action > .bird").abs() == 180.0
  expect tab.texts(css(".film li"))[0].starts_with("Kenji")
  expect tab.texts(css(".film .stars")) == ["☆☆☆"]
  expect not words_cover_her(tab)
}
