import test_tabs { css, wait }

import ../helpers { take_off }

with test_tabs

test "a skim ripples the water in every viewfinder, until it calms" {
  tab = take_off()
  tab.key_down("down")
  wait(1s)
  expect tab.texts(css(".viewfinder .verdict")) == ["Ripples", "Ripples", "Ripples", "Ripples"]
  expect tab.count(css(".ring")) > 0 and tab.count(css(".rippled")) == 5
  expect tab.count(css(".mirrored-bird")) == 0

  tab.key_up("down")
  tab.key_down("up")
  wait(3500ms)
  expect not tab.is_visible("Ripples") and tab.count(css(".mirrored-bird")) == 5
  expect tab.count(css(".ring")) == 0 and tab.count(css(".rippled")) == 0
}

test "a picture that's taken in the ripples earns nothing, and says so" {
  tab = take_off()
  wait(3s)
  tab.key_down("down")
  wait(2600ms)
  expect tab.texts(css(".award")) == ["☆☆☆ Ripples"]
  wait(1500ms)
  expect tab.count(css(".award")) == 0
}
