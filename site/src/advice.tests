// The advice points to whatever keeps the beams from gathering a cloud.
import test_tabs { BrowserTab, becomes_true, css, open_tab, wait }
import ./visiting { advice_in, figure, open_lab }

with test_tabs

const lopsided = "The lasers are lopsided, and push the cloud aside. Spread them out in step 1."

fn place_last_lasers(tab: BrowserTab, angles: [Int]) {
  if not tab.is_visible("Laser 1") { tab.click(css("summary")) }
  for k, angle in angles { tab.type("Angle of laser {7 - angles.size + k}", "{angle}") }
}

test "with every laser on one side the advice says so, until they're spread out again" {
  set_time_limit(8m)
  tab = open_lab()
  tab.type("Tuning", "-16")
  place_last_lasers(tab, [150, 90, 30])
  wait(40s)
  expect figure(tab, "temperature") < 70 and advice_in(tab) == lopsided
  tab.click("2 · Catch")
  wait(60s)
  expect figure(tab, "trapped") == 0 and advice_in(tab) == lopsided

  tab.click("1 · Cool")
  place_last_lasers(tab, [180, 240, 300])
  expect advice_in(tab) != lopsided
  tab.click("2 · Catch")
  expect becomes_true(60s, () => advice_in(tab).ends_with("Go on to step 3."))
}

test "one laser is lopsided at 40 degrees and not at 35, and a laser that's off comes first" {
  tab = open_tab("/")
  tab.type("Tuning", "-16")
  place_last_lasers(tab, [35])
  expect advice_in(tab).starts_with("The swarm is cooling.")
  place_last_lasers(tab, [40])
  expect advice_in(tab) == lopsided
  tab.click("Laser 2")
  expect advice_in(tab).starts_with("With a laser off")
}

test "Cool's advice changes at each bound of the tuning and the twist, and with the last laser" {
  tab = open_tab("/")
  for (slider, value, words) in [
    ("Tuning", 1, "Blue light"),
    ("Tuning", 0, "This close to resonance"),
    ("Tuning", -4, "This close to resonance"),
    ("Tuning", -5, "The swarm is cooling."),
    ("Twist the beams", 8, "The swarm is cooling."),
    ("Twist the beams", 9, "whirlpool"),
    ("Twist the beams", -9, "whirlpool"),
  ] {
    tab.type(slider, "{value}")
    expect advice_in(tab).contains(words)
  }

  tab.click(css("summary"))
  for number in 1..=5 { tab.click("Laser {number}") }
  expect advice_in(tab).ends_with("Tap the laser in step 1 to light it.")
  tab.click("Laser 6")
  expect advice_in(tab) == "Every laser is off, so nothing slows the atoms."
}
