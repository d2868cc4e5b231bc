// Nothing that a visitor draws is lost.
import test_tabs { BrowserTab, css, open_tab, wait }
import ./looking { look, open_lab, trap }
import ./rules/grid { Site }

with test_tabs

// The sites that are marked on one of the visitor's drawings in the panel.
fn sites_in(tab: BrowserTab, number: Int) -> List<Int> {
  dots = "[aria-label='Your drawing {number}'] circle"
  List.filled_by(tab.count(css(dots)), k => {
    [column, row] = ["cx", "cy"].map(
      name => tab.attribute(css("{dots}:nth-child({k + 1})"), name)?.to_int()
        else panic("a dot has no place")
    ) else panic("there are two axes")
    row * grid.side + column
  })
}

test "a drawing can be had back after a ready-made picture, the tour and a reload" {
  set_time_limit(8m)
  tab = open_lab()
  tab.click("3 · Arrange")
  wait(2s)
  look(tab, reach: 20).drag(trap(1, 0), trap(4, 0))
  tab.click("Heart")
  tab.click("Run by itself")
  wait(200ms)
  tab.reload()
  tab.click("3 · Arrange")
  expect sites_in(tab, 1) == [1, 2, 3, 4]
  tab.click("Your drawing 1")
  expect tab.attribute("Your drawing 1", "aria-pressed") == "true"
}
