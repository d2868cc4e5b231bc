// Whatever the pointer can do to the picture can also be done by keys.
import shading { direction, vec2 }
import test_tabs { css, open_tab, wait }
import ./looking { is_dark, is_gold, is_red, is_violet, look, open_lab, trap }

with test_tabs

test "keys aim the beams, move a laser and switch one off" {
  set_time_limit(8m)
  tab = open_lab()
  for _ in 0..12 { tab.press_in(css("canvas"), "down") }
  tab.click(css("summary"))
  tab.press_in("Laser 1", "space")
  tab.type("Angle of laser 4", "270")
  picture = look(tab)
  expect is_dark(picture.color(vec2(112, 0))) and is_dark(picture.color(vec2(-112, 0)))
  expect is_red(picture.color(vec2(0, -112)))
  for k in 0..4 {
    arc = picture.color(vec2(0, 60) + direction((F32(k) + 0.5) * 1.571) * 20)
    expect arc.b > 100 and arc.g > 80
  }
}

test "keys mark the trap that's inside the cursor" {
  set_time_limit(8m)
  tab = open_lab()
  tab.click("3 · Arrange")
  wait(2s)
  for key in ["right", "right", "up", "space"] { tab.press_in(css("canvas"), key) }
  picture = look(tab, reach: 20)
  expect is_gold(picture.color(trap(12, 9) + vec2(0, 0.45)))
  expect is_violet(picture.color(trap(10, 10) + vec2(0, 0.45)))
  expect picture.color(trap(12, 9) + vec2(0.8, 0)).g > 150
  expect picture.color(trap(10, 10) + vec2(0.8, 0)).g < 60
}
