// Nothing that a visitor draws is lost.
import test_tabs { BrowserTab, css, open_tab, wait }
import ./lab/pictures { Picture }
import ./looking { look, trap }
import ./rules/grid
import ./visiting { drawings_in, is_chosen, open_arrange, open_lab, press_keys, sites_in }

with test_tabs

test "a drawing can be had back after a ready-made picture, the tour and a reload" {
  set_time_limit(8m)
  tab = open_lab()
  tab.click("3 · Arrange")
  wait(2s)
  look(tab, reach: 20).drag(trap(1, 0), trap(4, 0))
  tab.click("Heart")
  tab.click("Run by itself")
  wait(200ms)
  tab.reload()
  tab.click("3 · Arrange")
  expect sites_in(tab, 1) == [1, 2, 3, 4]
  tab.click("Your drawing 1")
  expect is_chosen(tab, "Your drawing 1")
}

type Ending = clear | pick_whale | start_over | reload

// Each dot is so many traps to the right of the middle.
data Sitting { is_in_second_tab: Bool, dots: List<Size>, ending: Ending }

test "every drawing is kept as it was left, in either of two tabs" {
  set_time_limit(8m)
  ending = each(Ending.all)
  sittings = [
    Sitting { is_in_second_tab: false, dots: [0], ending },
    Sitting { is_in_second_tab: each(false, true), dots: [0, 1], ending },
    Sitting { is_in_second_tab: false, dots: [2, 2, 1], ending },
  ]
  tabs = [open_tab("/"), open_tab("/")]
  var pictures = [grid.blank(), grid.blank()], drawn = List<List<Int>>()
  for sitting in sittings {
    which = if sitting.is_in_second_tab { 1 } else { 0 }
    tab = tabs[which]
    var picture = copy pictures[which]
    tab.click("3 · Arrange")
    for dot in sitting.dots {
      for key in List.filled(dot, "right") + ["space"] + List.filled(dot, "left") {
        tab.press_in(css("canvas"), key)
      }

      picture[grid.middle + dot] = not picture[grid.middle + dot]
    }

    if picture != pictures[which] {
      drawn.push(grid.sites().filter(site => picture[site]).map(site => Int(site)))
    }

    match sitting.ending {
      :clear => if tab.is_enabled("Clear") { tab.click("Clear") }
      :pick_whale => tab.click("Whale")
      :start_over => tab.click("Start over")
      :reload => tab.reload()
    }

    pictures[which] = if sitting.ending == :pick_whale {
      Picture.whale.pattern()
    } else {
      grid.blank()
    }
  }

  tabs[0].click("3 · Arrange")
  for k, sites in drawn { expect sites_in(tabs[0], k + 1) == sites }
  expect not tabs[0].is_visible("Your drawing {drawn.size + 1}")
}

test "a stroke changes only the drawing that it's made on, and only that one is forgotten" {
  tab = open_arrange()
  press_keys(tab, "space right")
  tab.click("Clear")
  expect tab.is_disabled("Forget this one")
  press_keys(tab, "space right")

  tab.click("Your drawing 1")
  tab.press_in(css("canvas"), "space")
  expect sites_in(tab, 1) == [221] and sites_in(tab, 2) == [220, 222]

  tab.click("Your drawing 1")
  tab.click("Forget this one")
  expect sites_in(tab, 1) == [220, 222] and not tab.is_visible("Your drawing 2")
}

test "a visitor can still draw if what was saved can't be read, or there's no room to save" {
  tab = open_tab("/")
  tab.store(:local, "sketchbook", `{"drawings":[[true]]}`)
  tab.set_storage_full(each(false, true))
  tab.reload()
  tab.click("3 · Arrange")
  tab.press_in(css("canvas"), "space")
  expect tab.is_enabled("Clear") and sites_in(tab, 1) == [220]
}

fn reload(tab: BrowserTab) {
  tab.reload()
  tab.click("3 · Arrange")
}

test "changing a frame leaves the drawing that it was made from, until she picks that drawing" {
  tab = open_arrange()
  for _ in 0..6 { press_keys(tab, "space right") }
  tab.click("Add frame")
  reload(tab)
  tab.click("Frame 1")
  for _ in 0..3 { press_keys(tab, "space right") }
  tab.click("Replace")
  for _ in 0..2 {
    expect drawings_in(tab) == [[220, 221, 222, 223, 224, 225], [223, 224, 225]]
    expect tab.count(css("[aria-label='Frame 1'] circle")) == 3
    reload(tab)
  }

  tab.click("Your drawing 1")
  press_keys(tab, "up space right space")
  expect drawings_in(tab) == [[223, 224, 225], [199, 200, 220, 221, 222, 223, 224, 225]]
}

test "a picture that's slid onto an older drawing's place begins a new drawing" {
  tab = open_arrange()
  press_keys(tab, "space right space right space")
  tab.click("Clear")
  press_keys(tab, "down space left space left space")
  tab.click("Slide up")
  press_keys(tab, "up space")
  expect drawings_in(tab) == [[220, 221, 222], [241, 242, 243], [221, 222]]
  press_keys(tab, "right space")
  expect drawings_in(tab) == [[220, 221, 222], [241, 242, 243], [222]]
}
