// Whatever the pointer can do to the picture can also be done by keys.
import shading { vec2 }
import test_tabs { css, open_tab, wait }
import ./lab/optics { laser_count }
import ./lab/pictures { Picture }
import ./looking { is_aimed_at, is_dark, is_gold, is_red, is_violet, look, trap }
import ./rules/grid
import ./visiting { drawings_in, open_arrange, open_lab, press_keys }

with test_tabs

test "keys aim the beams, move a laser and switch one off" {
  set_time_limit(8m)
  tab = open_lab()
  for _ in 0..12 { tab.press_in(css("canvas"), "down") }
  tab.click(css("summary"))
  tab.press_in("Laser 1", "space")
  tab.type("Angle of laser 4", "270")
  canvas = look(tab)
  expect is_dark(canvas.color(vec2(112, 0))) and is_dark(canvas.color(vec2(-112, 0)))
  expect is_red(canvas.color(vec2(0, -112)))
  expect is_aimed_at(canvas, vec2(0, 60))
}

test "keys mark the trap that's inside the cursor" {
  set_time_limit(8m)
  tab = open_lab()
  tab.click("3 · Arrange")
  wait(2s)
  press_keys(tab, "right right up space")
  canvas = look(tab, reach: 20)
  expect is_gold(canvas.color(trap(12, 9) + vec2(0, 0.45)))
  expect is_violet(canvas.color(trap(10, 10) + vec2(0, 0.45)))
  expect canvas.color(trap(12, 9) + vec2(0.8, 0)).g > 150
  expect canvas.color(trap(10, 10) + vec2(0.8, 0)).g < 60
}

test "keys reach every trap, stop at the grid's edges, and can draw and rub out any picture" {
  set_time_limit(8m)
  picture = each(Picture.all)
  pattern = picture.pattern()
  tab = open_arrange()
  tab.focus(css("canvas"))
  for is_drawn in [true, false] {
    for _ in 0..grid.side { tab.press("up") }
    for row in 0..grid.side {
      for _ in 0..grid.side { tab.press("left") }
      for column in 0..grid.side {
        if pattern[row * grid.side + column] { tab.press("space") }
        tab.press("right")
      }

      tab.press("down")
    }

    expect tab.attribute(picture.title, "aria-pressed") == "{is_drawn}"
    expect tab.is_enabled("Clear") == is_drawn
  }
}

test "keys reach every laser, and leave the others alone" {
  chosen = each(1..=laser_count)
  tab = open_tab("/")
  tab.click(css("summary"))
  tab.press_in("Laser {chosen}", "space")
  tab.type("Angle of laser {chosen}", "345")
  expect tab.has_text(css("#advice"), "With a laser off")
  for number in 1..=laser_count {
    angle = if number == chosen { 345 } else { (number - 1) * 60 }
    expect tab.is_checked("Laser {number}") == (number != chosen)
    expect tab.value("Angle of laser {number}") == "{angle}"
  }
}

test "the browser's keys and other letters don't end the tour or draw, and Space ends it" {
  is_arranging = each(false, true)
  tab = if is_arranging { open_arrange() } else { open_tab("/") }
  if is_arranging { tab.click("Run by itself") }
  press_keys(tab, "ctrl+space alt+up a")
  expect tab.is_checked("Run by itself") and tab.stored(:local, "sketchbook") is none
  press_keys(tab, "space")
  expect not tab.is_checked("Run by itself")
  expect drawings_in(tab) == if is_arranging { [[220]] } else { [] }
}
