import shading { direction, vec2 }
import test_tabs { css, open_blank_tab, open_tab, wait }
import ./looking { is_blue, is_dark, is_gold, is_red, look, open_lab }

with test_tabs

test "the first screen has six red beams, a chamber and a hot swarm" {
  set_time_limit(3m)
  picture = look(open_lab())
  for k in 0..6 {
    expect is_red(picture.color(direction(F32(k) * 1.047) * 112))
    expect is_dark(picture.color(direction((F32(k) + 0.5) * 1.047) * 112))
  }

  expect picture.color(vec2(0, -102)).b > picture.color(vec2(0, -109)).b + 20
  expect picture.colors_along(vec2(0, -95), vec2(0, -40)).count(is_gold) >= 2
}

test "the picture comes back after the GPU is lost" {
  set_time_limit(3m)
  tab = open_lab()
  tab.lose_gpu()
  wait(7s)
  expect is_red(look(tab).color(vec2(112, 0)))
}

test "a browser with no GPU is told what it needs" {
  expect open_tab("/").is_visible("This page needs a browser that has WebGPU.")
}
