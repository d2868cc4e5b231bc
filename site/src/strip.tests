// Only the film's own buttons change its frames.
import json
import test_tabs { BrowserTab, becomes_true, css, open_tab }
import ./lab/film { Edit }
import ./lab/pictures { Picture }
import ./rules/grid
import ./visiting { add_frames, is_chosen, open_arrange, open_lab, press_keys, selected_frame }

with test_tabs

// The number of dots that the strip draws for each frame.
fn dots_in(tab: BrowserTab) -> List<Int> {
  List.filled_by(
    tab.count(css("#strip .thumbnail")),
    k => tab.count(css("[aria-label='Frame {k + 1}'] circle")),
  )
}

fn shows(tab: BrowserTab, pictures: [Picture]) -> Bool {
  dots_in(tab) == pictures.map(picture => grid.count(picture.pattern()))
}

fn enabled_edits(tab: BrowserTab) -> List<Edit> {
  Edit.all.filter(film_edit => tab.is_enabled(film_edit.label))
}

test "frames are added, moved, replaced and removed, and are still there after a reload" {
  tab = open_arrange()
  add_frames(tab, [:heart, :cat, :whale])
  expect dots_in(tab) == [105, 103, 87] and selected_frame(tab) == 3

  tab.click("Frame 1")
  expect is_chosen(tab, "Heart") and tab.is_disabled("Earlier")
  add_frames(tab, [:rocket])
  expect shows(tab, [:heart, :rocket, :cat, :whale]) and selected_frame(tab) == 2
  tab.click("Later")
  expect shows(tab, [:heart, :cat, :rocket, :whale]) and selected_frame(tab) == 3
  for target in ["Butterfly", "Replace"] { tab.click(target) }
  expect shows(tab, [:heart, :cat, :butterfly, :whale])
  tab.click("Remove")
  expect shows(tab, [:heart, :cat, :whale]) and selected_frame(tab) == 3
  expect tab.is_disabled("Later") and is_chosen(tab, "Butterfly")

  tab.reload()
  tab.click("3 · Arrange")
  expect shows(tab, [:heart, :cat, :whale]) and selected_frame(tab) is none

  // With none selected, a new frame goes last.
  add_frames(tab, [:rocket])
  tab.click("Earlier")
  expect shows(tab, [:heart, :cat, :rocket, :whale]) and selected_frame(tab) == 3
  for number in [some(3), 2, 1, none] {
    tab.click("Remove")
    expect selected_frame(tab) == number
  }
}

test "a frame is a copy, which can't be blank and outlasts its drawing and the tour" {
  set_time_limit(8m)
  tab = open_lab()
  tab.click("3 · Arrange")
  expect enabled_edits(tab) == []
  press_keys(tab, "space right space right space")
  expect enabled_edits(tab) == [:add]
  tab.click("Add frame")
  expect enabled_edits(tab) == [:add, :replace, :remove]

  tab.press_in(css("canvas"), "space")
  expect selected_frame(tab) == 1
  for target in ["Forget this one", "Start over", "3 · Arrange"] { tab.click(target) }
  expect dots_in(tab) == [3] and enabled_edits(tab) == [:remove]
  tab.click("Run by itself")
  expect becomes_true(60s, () => tab.has_text(css("#advice"), "The spares are let go."))
  expect dots_in(tab) == [3] and tab.is_disabled("Play")
}

test "a film of 24 frames takes no more, but one can still be replaced" {
  tab = open_arrange()
  tab.click("Cat")
  for _ in 0..24 { tab.click("Add frame") }
  expect tab.is_disabled("Add frame")
  for target in ["Whale", "Replace"] { tab.click(target) }
  expect dots_in(tab) == List.filled(23, 103) + [87]
}

test "each of the strip's controls ends the tour" {
  tab = open_arrange()
  add_frames(tab, [:heart, :cat, :whale])
  for target in ["Frame 2", "Run by itself"] { tab.click(target) }
  expect tab.is_checked("Run by itself")
  tab.click(each(Edit.all.map(film_edit => film_edit.label) + ["Frame 1"]))
  expect not tab.is_checked("Run by itself")
}

test "two tabs edit one film, and neither removes a frame that it didn't select" {
  (first, second) = (open_arrange(), open_arrange())
  add_frames(first, [:heart, :cat])
  second.click("Frame 1")
  add_frames(second, [:whale])
  expect shows(first, [:heart, :whale, :cat]) and selected_frame(first) is none
  expect first.is_disabled("Remove") and selected_frame(second) == 2
}

test "a film can still be made if the saved one can't be read, or there's no room to save" {
  (blank, cat) = (json.encode(grid.blank()), json.encode(Picture.cat.pattern()))
  frames = each("[true]", blank, List.filled(25, cat).join(","))
  tab = open_tab("/")
  tab.store(:local, "film", "\{\"frames\":[{frames}]}")
  tab.set_storage_full(each(false, true))
  tab.reload()
  tab.click("3 · Arrange")
  add_frames(tab, [:whale, :cat])
  expect dots_in(tab) == [87, 103]
}

test "only an empty strip offers the sample, which ends the tour and leaves the picture alone" {
  tab = open_arrange()
  add_frames(tab, [:cat])
  expect not tab.is_visible("Try a sample")
  for target in ["Remove", "Run by itself", "Try a sample"] { tab.click(target) }
  expect dots_in(tab) == [44, 44, 44, 44] and not tab.is_visible("Try a sample")
  expect not tab.is_checked("Run by itself") and is_chosen(tab, "Cat")
}
