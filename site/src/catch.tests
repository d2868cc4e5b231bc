// A slip of the hand doesn't spoil a catch.
import shading { direction, vec2 }
import test_tabs { BrowserTab, css, open_tab, role, wait }
import ./lab/world { World }
import ./looking { Canvas, is_aimed_at, look }
import ./rules/grid
import ./visiting { advice_in, figure, lasers_in, open_lab, press_keys, steps_taken }

with test_tabs

test "a catch goes just as it would have without a tap in the corner of the picture" {
  set_time_limit(8m)
  tab = open_lab()
  tab.resize(1200, 720)
  var untapped = World(1)
  tab.type("Tuning", "-16")
  untapped.optics.tuning = -16
  wait(12s)
  for _ in 0..steps_taken(tab) { untapped.step() }
  tab.click("2 · Catch")
  untapped.enter(:catching)

  wait(2s)
  box = tab.bounding_box(css("canvas"))
  tab.point_at(css("canvas"), box.width - 2.0, box.height - 2.0)
  tab.pointer_down()
  tab.pointer_up()
  wait(40s)

  for _ in untapped.steps..steps_taken(tab) { untapped.step() }
  expect figure(tab, "trapped") == grid.count(untapped.sample.held)
  expect tab.has_text(css("#advice"), "Go on to step 3.")
}

// Taps laser 1, drags laser 2 to 90 degrees, and moves the aim 50 to the left.
fn meddle(tab: BrowserTab, canvas: Canvas) {
  canvas.drag(vec2(124, 0), vec2(124, 0))
  canvas.drag(direction(1.047) * 124, vec2(0, 124))
  for _ in 0..10 { tab.press_in(css("canvas"), "left") }
}

test "taps, drags and keys do nothing from the moment that Catch begins, and work again in Cool" {
  set_time_limit(8m)
  tab = open_lab()
  wide = look(tab)
  tab.click("2 · Catch")
  meddle(tab, wide)
  tab.click("1 · Cool")
  expect lasers_in(tab) == [0, 60, 120, 180, 240, 300]
  expect is_aimed_at(look(tab), vec2(0, 0)) and not is_aimed_at(wide, vec2(-50, 0))

  meddle(tab, wide)
  expect lasers_in(tab) == [none, 90, 120, 180, 240, 300]
  expect is_aimed_at(look(tab), vec2(-50, 0))
}

test "during Catch a touch or a key still ends the tour, and the tuning still slides" {
  set_time_limit(8m)
  tab = open_lab()
  wait(19s)
  expect tab.attribute("2 · Catch", "aria-selected") == "true" and tab.is_checked("Run by itself")
  if each(true, false) { tab.click(css("canvas")) } else { tab.press_in(css("canvas"), "left") }
  expect not tab.is_checked("Run by itself")
  tab.type("Tuning", "-20")
  expect tab.is_visible("20 to the red")
}

test "one button lights every laser where it stands, and changes no trap" {
  set_time_limit(8m)
  tab = open_lab()
  tab.type("Tuning", "-16")
  wait(5s)
  tab.click(css("summary"))
  for laser in ["Laser 2", "Laser 5"] { tab.click(laser) }
  tab.type("Angle of laser 3", "100")
  tab.click("2 · Catch")
  wait(2s)
  trapped = figure(tab, "trapped")
  expect trapped > 0 and tab.has_text(css("#advice"), `Press "Light every laser".`)

  tab.click("Light every laser")
  expect not tab.is_visible("Light every laser") and not tab.has_text(css("#advice"), "laser")
  expect tab.attribute("2 · Catch", "aria-selected") == "true"
  expect figure(tab, "trapped") == trapped and tab.value("Tuning") == "-16"
  tab.click("1 · Cool")
  expect lasers_in(tab) == [0, 60, 100, 180, 240, 300]
}

test "Catch offers that button, and its advice names it, however many lasers are off" {
  off = each(0..=6)
  tab = open_tab("/")
  tab.type("Tuning", "20")
  tab.click(css("summary"))
  for number in 1..=off { tab.click("Laser {number}") }
  expect not tab.has_text(css("aside"), "Light every laser")
  tab.click("2 · Catch")
  expect tab.is_visible("Light every laser") == (off > 0)
  expect tab.has_text(css("#advice"), "Light every laser") == (off > 0)
  expect not tab.has_text(css("#advice"), "step 1")

  // The button goes, and a keyboard carries on from where it was.
  if off > 0 {
    tab.press_in("Light every laser", "enter")
    expect tab.is_focused(role(:tabpanel)) and tab.has_text(css("#advice"), "the swarm heats up")
  }
}

test "Catch undoes the twist and the aim, and keeps the tuning and the lasers' places" {
  set_time_limit(8m)
  tab = open_lab()
  tab.type("Tuning", "-16")
  tab.type("Twist the beams", "20")
  tab.click(css("summary"))
  tab.type("Angle of laser 2", "70")
  for _ in 0..10 { press_keys(tab, "left") }
  expect advice_in(tab).contains("whirlpool") and is_aimed_at(look(tab), vec2(-50, 0))

  tab.click("2 · Catch")
  expect not advice_in(tab).contains("whirlpool")
  tab.click("1 · Cool")
  expect tab.value("Twist the beams") == "0" and is_aimed_at(look(tab), vec2(0, 0))
  expect tab.is_visible("16 to the red") and lasers_in(tab) == [0, 70, 120, 180, 240, 300]
}
