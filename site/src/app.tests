import shading { direction, vec2 }
import test_tabs { BrowserTab, css, open_tab, wait }
import ./lab/tour { Tour }
import ./lab/world { Stage, World }
import ./looking {
  is_aimed_at, is_blue, is_dark, is_gold, is_pink, is_placed, is_red, is_spare, is_violet, look,
  trap,
}
import ./visiting { figure, is_chosen, open_lab, steps_taken, wait_for_advice }

with test_tabs

fn touring_twin(tab: BrowserTab) -> World {
  var twin = World(1), tour = Tour()
  for _ in 0..steps_taken(tab) {
    tour.step(edit twin)
    twin.step()
  }

  twin
}

test "README.md's first visit ends with the cat, however long she has watched the tour" {
  set_time_limit(8m)
  tab = open_lab()
  wait(each(0s, 35s))
  for target in ["Run by itself", "Start over"] { tab.click(target) }
  tab.type("Tuning", "-16")
  expect tab.is_visible("16 to the red")
  wait_for_advice(tab, "The atoms are cold enough to catch. Go on to step 2.")
  tab.click("2 · Catch")
  wait_for_advice(tab, "That's about as full as the grid gets. Go on to step 3.")
  tab.click("3 · Arrange")
  tab.click(css(".gallery > :nth-child(2)"))
  wait_for_advice(tab, "Your picture is made of 103 atoms.")
  tab.click("Let the spares go")
  expect is_chosen(tab, "Cat") and figure(tab, "trapped") == 103
}

test "the first screen has six red beams and a chamber" {
  set_time_limit(8m)
  canvas = look(open_lab())
  for k in 0..6 {
    expect is_red(canvas.color(direction(F32(k) * 1.047) * 112))
    expect is_dark(canvas.color(direction((F32(k) + 0.5) * 1.047) * 112))
  }

  expect canvas.color(vec2(0, -102)).b > canvas.color(vec2(0, -109)).b + 20
}

test "the atoms, and the tagged one's ring and trail, are drawn where the world has them" {
  set_time_limit(8m)
  tab = open_lab()
  canvas = look(tab)
  twin = touring_twin(tab)
  warm = twin.sample.flying.filter(
    atom => 22 < atom.momentum.in_units().length() < 28 and atom.glow > 0.8
  )
  expect warm[..20].count(atom => is_gold(canvas.color(atom.at))) >= 18
  expect warm[..20].count(atom => is_gold(canvas.color(-atom.at))) <= 10

  tag = twin.tag else panic("no atom is tagged")
  head = tag.trail[tag.trail.size - 1].at
  for at in [head, head + vec2(0, 3), head - vec2(0, 3), tag.trail[tag.trail.size - 4].at] {
    expect canvas.color(at).b > 130 and canvas.color(at).g > 130
  }

  expect tab.has_text(css("#tagged"), "absorbed {tag.flashes} flash")
  expect tab.has_text(css("#tagged"), "is now {tag.momentum.to_fixed(0)}.")
}

test "a barb on the trail points back at the beam that its flash came from" {
  set_time_limit(8m)
  tab = open_lab()
  wait(900ms)
  canvas = look(tab)
  tag = touring_twin(tab).tag else panic("no atom is tagged")
  hit = tag.trail.last_where(step => step.push != vec2(0, 0)) else panic("there was no flash")
  (upstream, downstream) =
    (canvas.color(hit.at - hit.push * 4), canvas.color(hit.at + hit.push * 4))
  expect upstream.r > 150 and upstream.r > downstream.r + 40
}

test "red light makes a bright cold cloud where it's aimed, until the visitor starts over" {
  set_time_limit(8m)
  tab = open_lab()
  expect 1200 < figure(tab, "temperature") < 1600
  tab.type("Tuning", "-18")
  expect tab.is_visible("18 to the red")
  look(tab).drag(vec2(0, 0), vec2(25, -15))
  wait(10s)
  expect figure(tab, "temperature") < 150
  canvas = look(tab)
  cloud = canvas.color(vec2(25, -15))
  expect is_blue(cloud) and cloud.b > 160
  expect canvas.color(vec2(0, 10)).b < 120

  tab.click("Start over")
  wait(300ms)
  expect figure(tab, "temperature") > 1000
}

test "the beams turn blue with the tuning, and swing aside with the twist" {
  set_time_limit(8m)
  tab = open_lab()
  tab.type("Tuning", "30")
  expect tab.is_visible("30 to the blue")
  expect tab.has_text(css("#advice"), "the swarm heats up")
  expect is_blue(look(tab).color(vec2(112, 0)))

  tab.type("Twist the beams", "20")
  canvas = look(tab)
  expect canvas.color(vec2(107, 14)).b > canvas.color(vec2(107, -14)).b + 10
}

test "a tapped laser goes dark, a dragged one moves, and the sight follows the aim" {
  set_time_limit(8m)
  tab = open_lab()
  before = look(tab)
  before.drag(vec2(124, 0), vec2(124, 0))
  before.drag(vec2(-124, 0), vec2(0, -124))
  before.drag(vec2(0, 0), vec2(0, 60))
  after = look(tab)
  expect is_dark(after.color(vec2(112, 0))) and is_dark(after.color(vec2(-112, 0)))
  expect is_red(after.color(vec2(0, -112)))
  expect after.color(vec2(130, 5)).b > after.color(vec2(-130, 5)).b + 40
  expect is_aimed_at(after, vec2(0, 60))
}

test "the beams are drawn lit for catching, and dark for arranging" {
  set_time_limit(8m)
  stage = each(Stage.catching, :arranging)
  tab = open_lab()
  tab.click(stage.label)
  wait(400ms)

  // The view is still zooming in, and reaches about this far.
  reds = look(tab, reach: 90).colors_along(vec2(75, -5), vec2(85, 5)).map(color => color.r)
  if stage == :catching {
    expect reds.all(red => red > 50)
  } else {
    expect reds.count(red => red < 10) > 15
  }
}

test "the traps catch atoms and leave holes, and a collision makes a spark" {
  set_time_limit(8m)
  tab = open_lab()
  var twin = World(1)
  tab.type("Tuning", "-16")
  twin.optics.tuning = -16
  tab.click("2 · Catch")
  twin.enter(:catching)
  wait(14s)
  canvas = look(tab, reach: 20)
  for _ in 0..steps_taken(tab) { twin.step() }

  trapped = figure(tab, "trapped")
  expect 170 < trapped < 260 and trapped + figure(tab, "flying") == 3000
  expect trapped == twin.sample.held.count(is_held => is_held)
  top_row = List.filled_by(21, column => is_spare(canvas.color(trap(column, 0))))
  expect top_row == twin.sample.held[..21]
  hole = top_row.find(false) else panic("there are no holes")
  expect is_violet(canvas.color(trap(hole, 0) + vec2(0.45, 0)))

  spark = twin.sparks.last_where(spark => spark.cause == :collided and spark.age > 0.1)
    else panic("nothing has collided")
  expect is_gold(canvas.color(spark.at + vec2(1.2 * spark.age.sqrt(), 0)))
}

test "a drawn line is filled, the spares go, and a tweezer carries an atom along its route" {
  set_time_limit(8m)
  tab = open_lab()
  tab.type("Tuning", "-16")
  tab.click("2 · Catch")
  wait(4s)
  tab.click("3 · Arrange")
  expect tab.is_disabled("Let the spares go")
  look(tab, reach: 20).drag(trap(1, 3), trap(4, 3))
  wait(4s)
  expect tab.is_visible("Your picture is made of 4 atoms.")
  tab.click("Let the spares go")
  expect figure(tab, "trapped") == 4 and figure(tab, "flying") == 2996
  wait(1s)
  line = look(tab, reach: 20)
  for column in 0..7 {
    expect is_placed(line.color(trap(column, 3))) == (1 <= column <= 4)
  }

  tab.click("Clear")
  line.drag(trap(20, 3), trap(20, 3))
  wait(800ms)
  moving = look(tab, reach: 20)
  expect is_gold(moving.color(trap(20, 3) + vec2(0, 0.45)))
  expect is_pink(moving.color(trap(18, 3))) and not is_pink(moving.color(trap(5, 3)))
  expect not is_spare(moving.color(trap(4, 3))) and is_spare(moving.color(trap(3, 3)))
  expect moving.colors_along(trap(6, 3), trap(11, 3)).any(color => color.g > 200)
  ring_top = vec2(0, -0.66)
  above_route = moving.colors_along(trap(6, 3) + ring_top, trap(11, 3) + ring_top)
  expect above_route.any(color => is_pink(color) and color.r > 200)

  wait(3s)
  expect is_placed(look(tab, reach: 20).color(trap(20, 3)))
}

test "a ready-made picture is marked on the grid, the right way up" {
  set_time_limit(8m)
  tab = open_lab()
  tab.click("3 · Arrange")
  expect tab.is_visible("The traps are empty. Catch some atoms in step 2.")
  tab.click("Heart")
  expect is_chosen(tab, "Heart")
  expect tab.attribute("Cat", "aria-pressed") == "false"
  wait(2s)
  canvas = look(tab, reach: 20)
  expect is_gold(canvas.color(trap(10, 17) + vec2(0, 0.45)))
  expect is_violet(canvas.color(trap(10, 3) + vec2(0, 0.45)))
}

test "the page runs by itself until it's touched, and again when it's asked to" {
  set_time_limit(8m)
  tab = open_lab()
  wait(2s)
  expect tab.is_checked("Run by itself") and tab.value("Tuning") == "-33"
  expect tab.has_text(css("#advice"), "The tuning slides inward")

  tab.click(css("canvas"))
  wait(1s)
  expect not tab.is_checked("Run by itself") and tab.value("Tuning") == "-33"

  tab.click("Run by itself")
  wait(500ms)
  expect tab.value("Tuning") == "-39"
}

test "the picture comes back after the GPU is lost" {
  set_time_limit(8m)
  tab = open_lab()
  tab.lose_gpu()
  wait(7s)
  expect is_red(look(tab).color(vec2(112, 0)))
}

test "a browser with no GPU is told what it needs" {
  expect open_tab("/").is_visible("This page needs a browser that has WebGPU.")
}

test "the chart's band of light stands over the tuning, and its bars show a hot swarm" {
  tab = open_tab("/")
  tab.type("Tuning", "-20")
  expect tab.attribute(css(`.beam[x="-21"]`), "opacity") == "1"
  expect tab.attribute(css(`.beam[x="-13"]`), "opacity") == "0.5"
  heights = [2, 62].map(
    child => tab.attribute(css(".atoms:nth-child({child})"), "height")?.to_float() else 0.0
  )
  expect heights[0] < 7 and 17 < heights[1] < 22
}
