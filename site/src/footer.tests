// Where the panel stands beside the picture, its footer is always in view.
import json
import test_tabs { BrowserTab, css, open_tab }
import ./lab/sketchbook { Sketchbook }
import ./lab/world { Stage }
import ./rules/grid { Pattern }
import ./visiting { is_chosen }

with test_tabs

fn open_with_drawings(count: Size, width: Int, height: Int) -> BrowserTab {
  drawings: List<Pattern> = List.filled_by(count, k => grid.sites().map(site => site <= k))
  tab = open_tab("/")
  tab.resize(width, height)
  tab.store(:local, "sketchbook", json.encode(Sketchbook { drawings }))
  tab.reload()
  tab
}

fn is_in_window(tab: BrowserTab, target: Str, height: Int) -> Bool {
  box = tab.bounding_box(target)
  box.y >= 0.0 and box.y + box.height <= F64(height)
}

fn shows_footer(tab: BrowserTab, height: Int) -> Bool {
  is_in_window(tab, "Run by itself", height) and is_in_window(tab, "Start over", height)
}

test "with 40 drawings the footer is in view, the last can be chosen, and starting over keeps them" {
  set_time_limit(4m)
  tab = open_with_drawings(40, 1200, 720)
  tab.click("3 · Arrange")
  expect shows_footer(tab, 720) and not is_in_window(tab, "Your drawing 40", 720)

  tab.scroll_by("Cat", 0.0, 5000.0)
  expect is_in_window(tab, "Your drawing 40", 720) and shows_footer(tab, 720)
  tab.click("Your drawing 40")
  expect is_chosen(tab, "Your drawing 40")

  tab.click("Start over")
  tab.click("3 · Arrange")
  expect tab.count(css("[aria-label^='Your drawing']")) == 40
}

test "in every stage the footer stays in view, and never hides the control that has the focus" {
  set_time_limit(8m)
  (width, height) = each((1200, 720), (740, 360))
  tab = open_with_drawings(14, width, height)
  tab.click(css("summary"))
  tab.click("Laser 1")
  for stage in Stage.all {
    tab.click(stage.label)
    tab.press("tab")
    var controls = 0
    loop {
      tab.press("tab")
      expect shows_footer(tab, height)
      if tab.is_focused("Run by itself") { break }
      box = tab.bounding_box(css(":focus"))
      expect box.y >= 0.0 and box.y + box.height <= tab.bounding_box(css("footer")).y
      controls += 1
    }

    expect controls == [15, 2, 24][Int(stage)]
  }
}

test "on an upright phone the footer comes after the drawings, and takes no room from them" {
  set_time_limit(4m)
  tab = open_with_drawings(14, 390, 800)
  tab.click("3 · Arrange")
  expect not shows_footer(tab, 800)
  tab.scroll_by("Cat", 0.0, 5000.0)
  expect shows_footer(tab, 800)
}
