// Nothing that a visitor draws is lost, and a stroke changes only the drawing that she picked or
// has just been drawing.
import json
import test_tabs { BrowserTab, css, open_tab, wait }
import ./lab/film { Film }
import ./lab/loading { sites_of, traps_at }
import ./lab/pictures { Picture }
import ./lab/sketchbook { Sketchbook }
import ./looking { look, trap }
import ./rules/grid { Pattern }
import ./visiting { drawings_in, is_chosen, open_arrange, open_lab, press_keys, saved_in, sites_in }

with test_tabs

test "a drawing can be had back after a ready-made picture, the tour and a reload" {
  set_time_limit(8m)
  tab = open_lab()
  tab.click("3 · Arrange")
  wait(2s)
  look(tab, reach: 20).drag(trap(1, 0), trap(4, 0))
  tab.click("Heart")
  tab.click("Run by itself")
  wait(200ms)
  tab.reload()
  tab.click("3 · Arrange")
  expect sites_in(tab, 1) == [1, 2, 3, 4]
  tab.click("Your drawing 1")
  expect is_chosen(tab, "Your drawing 1")
}

type Ending = clear | pick_whale | start_over | reload

// Each dot is so many traps to the right of the middle.
data Sitting { is_in_second_tab: Bool, dots: List<Size>, ending: Ending }

test "every drawing is kept as it was left, in either of two tabs" {
  set_time_limit(8m)
  ending = each(Ending.all)
  sittings = [
    Sitting { is_in_second_tab: false, dots: [0], ending },
    Sitting { is_in_second_tab: each(false, true), dots: [0, 1], ending },
    Sitting { is_in_second_tab: false, dots: [2, 2, 1], ending },
  ]
  tabs = [open_tab("/"), open_tab("/")]
  var pictures = [grid.blank(), grid.blank()], drawn = List<List<Int>>()
  for sitting in sittings {
    which = if sitting.is_in_second_tab { 1 } else { 0 }
    tab = tabs[which]
    var picture = copy pictures[which]
    tab.click("3 · Arrange")
    for dot in sitting.dots {
      for key in List.filled(dot, "right") + ["space"] + List.filled(dot, "left") {
        tab.press_in(css("canvas"), key)
      }

      picture[grid.middle + dot] = not picture[grid.middle + dot]
    }

    if picture != pictures[which] {
      drawn.push(grid.sites().filter(site => picture[site]).map(site => Int(site)))
    }

    match sitting.ending {
      :clear => if tab.is_enabled("Clear") { tab.click("Clear") }
      :pick_whale => tab.click("Whale")
      :start_over => tab.click("Start over")
      :reload => tab.reload()
    }

    pictures[which] = if sitting.ending == :pick_whale {
      Picture.whale.pattern()
    } else {
      grid.blank()
    }
  }

  tabs[0].click("3 · Arrange")
  for k, sites in drawn { expect sites_in(tabs[0], k + 1) == sites }
  expect not tabs[0].is_visible("Your drawing {drawn.size + 1}")
}

test "a stroke changes only the drawing that it's made on, and only that one is forgotten" {
  tab = open_arrange()
  press_keys(tab, "space right")
  tab.click("Clear")
  expect tab.is_disabled("Forget this one")
  press_keys(tab, "space right")

  tab.click("Your drawing 1")
  tab.press_in(css("canvas"), "space")
  expect sites_in(tab, 1) == [221] and sites_in(tab, 2) == [220, 222]

  tab.click("Your drawing 1")
  tab.click("Forget this one")
  expect sites_in(tab, 1) == [220, 222] and not tab.is_visible("Your drawing 2")
}

test "a visitor can still draw if what was saved can't be read, or there's no room to save" {
  tab = open_tab("/")
  tab.store(:local, "sketchbook", `{"drawings":[[true]]}`)
  tab.set_storage_full(each(false, true))
  tab.reload()
  tab.click("3 · Arrange")
  tab.press_in(css("canvas"), "space")
  expect tab.is_enabled("Clear") and sites_in(tab, 1) == [220]
}

fn reload(tab: BrowserTab) {
  tab.reload()
  tab.click("3 · Arrange")
}

test "changing a frame leaves the drawing that it was made from, until she picks that drawing" {
  tab = open_arrange()
  for _ in 0..6 { press_keys(tab, "space right") }
  tab.click("Add frame")
  reload(tab)
  tab.click("Frame 1")
  for _ in 0..3 { press_keys(tab, "space right") }
  tab.click("Replace")
  for _ in 0..2 {
    expect drawings_in(tab) == [[220, 221, 222, 223, 224, 225], [223, 224, 225]]
    expect tab.count(css("[aria-label='Frame 1'] circle")) == 3
    reload(tab)
  }

  tab.click("Your drawing 1")
  press_keys(tab, "up space right space")
  expect drawings_in(tab) == [[223, 224, 225], [199, 200, 220, 221, 222, 223, 224, 225]]
}

test "a picture that's slid onto an older drawing's place begins a new drawing" {
  tab = open_arrange()
  press_keys(tab, "space right space right space")
  tab.click("Clear")
  press_keys(tab, "down space left space left space")
  tab.click("Slide up")
  press_keys(tab, "up space")
  expect drawings_in(tab) == [[220, 221, 222], [241, 242, 243], [221, 222]]
  press_keys(tab, "right space")
  expect drawings_in(tab) == [[220, 221, 222], [241, 242, 243], [222]]
}

test "a drawing that a frame matches shows as chosen, and can be forgotten without the frame" {
  tab = open_arrange()
  press_keys(tab, "space right space right space")
  for target in ["Add frame", "Clear", "Frame 1"] { tab.click(target) }
  expect is_chosen(tab, "Your drawing 1")
  tab.click("Forget this one")
  expect drawings_in(tab) == [] and tab.count(css("[aria-label='Frame 1'] circle")) == 3
  press_keys(tab, "right space")
  expect drawings_in(tab) == [[220, 221, 222, 223]]
}

// So many traps to the right of the middle. There are few, so that pictures often look alike.
type Dot = Int where 0 <= it <= 1
type Choice = Int where 0 <= it <= 3

type Deed =
  | nothing
  | pick(Choice)
  | show_frame(Dot)
  | play
  | slide_left
  | slide_right
  | pick_cat
  | clear
  | forget
  | visit_catch
  | start_over
  | reload
  | switch_tabs

// She does something, and then perhaps marks a trap.
data Turn { deed: Deed, stroke: Dot? }
type Turns = List<Turn> where it.size <= 12

fn from_middle(offsets: [Int]) -> Pattern { traps_at(offsets.map(offset => grid.middle + offset)) }

// The model tells drawings apart by their ids, which the page doesn't have.
data Drawing { id: Int, picture: Pattern }
data Desk { picture: Pattern, drawing: Int? = none }
data Model { drawings: List<Drawing>, here: Desk, there: Desk, next_id: Int }

fn Model.set(edit self, picture: Pattern) { @here = Desk { picture } }

// The other tab can't be sure which is its own, once a drawing that looks like it comes or goes.
fn Model.disturb(edit self, picture: Pattern) {
  if @there.picture == picture { @there.drawing = none }
}

fn Model.remove(edit self, place: Size?) {
  removed = @drawings.remove(place else return)
  @disturb(removed.picture)
}

fn Model.mark(edit self, dot: Dot) {
  @remove(@drawings.find_where(drawing => drawing.id == @here.drawing))
  var picture = copy @here.picture
  picture[grid.middle + dot] = not picture[grid.middle + dot]
  @set(picture)
  if not picture.has(true) or picture == Picture.cat.pattern() { return }
  @drawings.push(Drawing { id: @next_id, picture })
  @here.drawing = @next_id
  @next_id += 1
  @disturb(picture)
}

fn act(tab: BrowserTab, edit model: Model, deed: Deed) {
  picture = copy model.here.picture
  match deed {
    :nothing => {}
    :pick(choice) => if model.drawings.get(choice) is some(drawing) {
      tab.click("Your drawing {choice + 1}")
      model.here = Desk { picture: drawing.picture, drawing: drawing.id }
    }
    :show_frame(last) => {
      tab.click("Frame {last + 1}")
      model.set(from_middle([0, last]))
    }
    :play => {
      // With no atoms, this shows the largest frame.
      tab.click("Play")
      model.set(from_middle([0, 1]))
    }
    :slide_left => if tab.is_enabled("Slide left") {
      tab.click("Slide left")
      model.set(picture[1..] + [false])
    }
    :slide_right => if tab.is_enabled("Slide right") {
      tab.click("Slide right")
      model.set([false] + picture[..grid.site_count - 1])
    }
    :pick_cat => {
      tab.click("Cat")
      model.set(Picture.cat.pattern())
    }
    :clear => if picture.has(true) {
      tab.click("Clear")
      model.set(grid.blank())
    }
    :forget => if model.drawings.find_last_where(saved => saved.picture == picture) is some(place) {
      tab.click("Forget this one")
      model.remove(place)
      model.set(picture)
    }
    :visit_catch => for stage in ["2 · Catch", "3 · Arrange"] { tab.click(stage) }
    :start_over | :reload => {
      if deed == :reload { tab.reload() } else { tab.click("Start over") }
      tab.click("3 · Arrange")
      model.set(grid.blank())
    }
    :switch_tabs => (model.here, model.there) = (model.there, model.here)
  }
}

fn follow(turns: [Turn]) {
  saved = [from_middle([0]), from_middle([0, 1]), from_middle([1]), from_middle([0])]
  tabs = [open_tab("/"), open_tab("/")]
  tabs[0].store(:local, "film", json.encode(Film {
    frames: [from_middle([0]), from_middle([0, 1])],
  }))

  tabs[0].store(:local, "sketchbook", json.encode(Sketchbook { drawings: saved }))
  for tab in tabs { tab.click("3 · Arrange") }

  var current = 0
  var model = Model {
    drawings: List.filled_by(saved.size, id => Drawing { id, picture: saved[id] }),
    here: Desk { picture: grid.blank() },
    there: Desk { picture: grid.blank() },
    next_id: saved.size,
  }

  for turn in turns {
    if turn.deed == :switch_tabs { current = 1 - current }
    tab = tabs[current]
    act(tab, edit model, turn.deed)
    if turn.stroke is some(dot) {
      for key in List.filled(dot, "right") + ["space"] + List.filled(dot, "left") {
        tab.press_in(css("canvas"), key)
      }

      model.mark(dot)
    }

    expect saved_in(tab) == model.drawings.map(drawing => sites_of(drawing.picture))
  }
}

test "whatever sets the picture, a stroke changes only the drawing that's hers to change" (
  turns: Turns,
) {
  set_time_limit(8m)
  follow(turns)
}

test "a drawing that looks just like hers is safe, when hers is picked, forgotten or taken away" {
  set_time_limit(4m)
  draw_a_twin = Turn { deed: :nothing, stroke: 1 }
  follow(
    each<List<Turn>>(
      [Turn { deed: :pick(0), stroke: 1 }],
      [draw_a_twin, Turn { deed: :forget, stroke: 0 }],
      [
        draw_a_twin,
        Turn { deed: :switch_tabs, stroke: none },
        Turn { deed: :pick(2), stroke: 0 },
        Turn { deed: :nothing, stroke: 0 },
        Turn { deed: :switch_tabs, stroke: 0 },
      ],
    )
  )
}
