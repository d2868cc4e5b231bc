// A stroke changes only the drawing that she picked, or has just been drawing.
import json
import test_tabs { BrowserTab, css, open_tab }
import ./lab/film { Film }
import ./lab/loading { sites_of, traps_at }
import ./lab/pictures { Picture }
import ./lab/sketchbook { Sketchbook }
import ./rules/grid { Pattern }
import ./visiting { saved_in }

with test_tabs

// So many traps to the right of the middle. There are few, so that pictures often look alike.
type Dot = Int where 0 <= it <= 1
type Choice = Int where 0 <= it <= 3

type Deed =
  | nothing
  | pick(Choice)
  | show_frame(Dot)
  | play
  | slide_left
  | slide_right
  | pick_cat
  | clear
  | forget
  | visit_catch
  | start_over
  | reload
  | switch_tabs

// She does something, and then perhaps marks a trap.
data Turn { deed: Deed, stroke: Dot? }
type Turns = List<Turn> where it.size <= 12

fn from_middle(offsets: [Int]) -> Pattern { traps_at(offsets.map(offset => grid.middle + offset)) }

// The model tells drawings apart by their ids, which the page doesn't have.
data Drawing { id: Int, picture: Pattern }
data Desk { picture: Pattern, drawing: Int? = none }
data Model { drawings: List<Drawing>, here: Desk, there: Desk, next_id: Int }

fn Model.set(edit self, picture: Pattern) { @here = Desk { picture } }

// The other tab can't be sure which is its own, once a drawing that looks like it comes or goes.
fn Model.disturb(edit self, picture: Pattern) {
  if @there.picture == picture { @there.drawing = none }
}

fn Model.remove(edit self, place: Size?) {
  removed = @drawings.remove(place else return)
  @disturb(removed.picture)
}

fn Model.mark(edit self, dot: Dot) {
  @remove(@drawings.find_where(drawing => drawing.id == @here.drawing))
  var picture = copy @here.picture
  picture[grid.middle + dot] = not picture[grid.middle + dot]
  @set(picture)
  if not picture.has(true) or picture == Picture.cat.pattern() { return }
  @drawings.push(Drawing { id: @next_id, picture })
  @here.drawing = @next_id
  @next_id += 1
  @disturb(picture)
}

fn act(tab: BrowserTab, edit model: Model, deed: Deed) {
  picture = copy model.here.picture
  match deed {
    :nothing => {}
    :pick(choice) => if model.drawings.get(choice) is some(drawing) {
      tab.click("Your drawing {choice + 1}")
      model.here = Desk { picture: drawing.picture, drawing: drawing.id }
    }
    :show_frame(last) => {
      tab.click("Frame {last + 1}")
      model.set(from_middle([0, last]))
    }
    :play => {
      // With no atoms, this shows the largest frame.
      tab.click("Play")
      model.set(from_middle([0, 1]))
    }
    :slide_left => if tab.is_enabled("Slide left") {
      tab.click("Slide left")
      model.set(picture[1..] + [false])
    }
    :slide_right => if tab.is_enabled("Slide right") {
      tab.click("Slide right")
      model.set([false] + picture[..grid.site_count - 1])
    }
    :pick_cat => {
      tab.click("Cat")
      model.set(Picture.cat.pattern())
    }
    :clear => if picture.has(true) {
      tab.click("Clear")
      model.set(grid.blank())
    }
    :forget => if model.drawings.find_last_where(saved => saved.picture == picture) is some(place) {
      tab.click("Forget this one")
      model.remove(place)
      model.set(picture)
    }
    :visit_catch => for stage in ["2 · Catch", "3 · Arrange"] { tab.click(stage) }
    :start_over | :reload => {
      if deed == :reload { tab.reload() } else { tab.click("Start over") }
      tab.click("3 · Arrange")
      model.set(grid.blank())
    }
    :switch_tabs => (model.here, model.there) = (model.there, model.here)
  }
}

fn follow(turns: [Turn]) {
  saved = [from_middle([0]), from_middle([0, 1]), from_middle([1]), from_middle([0])]
  tabs = [open_tab("/"), open_tab("/")]
  tabs[0].store(:local, "film", json.encode(Film {
    frames: [from_middle([0]), from_middle([0, 1])],
  }))

  tabs[0].store(:local, "sketchbook", json.encode(Sketchbook { drawings: saved }))
  for tab in tabs { tab.click("3 · Arrange") }

  var current = 0
  var model = Model {
    drawings: List.filled_by(saved.size, id => Drawing { id, picture: saved[id] }),
    here: Desk { picture: grid.blank() },
    there: Desk { picture: grid.blank() },
    next_id: saved.size,
  }

  for turn in turns {
    if turn.deed == :switch_tabs { current = 1 - current }
    tab = tabs[current]
    act(tab, edit model, turn.deed)
    if turn.stroke is some(dot) {
      for key in List.filled(dot, "right") + ["space"] + List.filled(dot, "left") {
        tab.press_in(css("canvas"), key)
      }

      model.mark(dot)
    }

    expect saved_in(tab) == model.drawings.map(drawing => sites_of(drawing.picture))
  }
}

test "whatever sets the picture, a stroke changes only the drawing that's hers to change" (
  turns: Turns,
) {
  set_time_limit(8m)
  follow(turns)
}

test "a drawing that looks just like hers is safe, when hers is picked, forgotten or taken away" {
  set_time_limit(4m)
  draw_a_twin = Turn { deed: :nothing, stroke: 1 }
  follow(
    each<List<Turn>>(
      [Turn { deed: :pick(0), stroke: 1 }],
      [draw_a_twin, Turn { deed: :forget, stroke: 0 }],
      [
        draw_a_twin,
        Turn { deed: :switch_tabs, stroke: none },
        Turn { deed: :pick(2), stroke: 0 },
        Turn { deed: :nothing, stroke: 0 },
        Turn { deed: :switch_tabs, stroke: 0 },
      ],
    )
  )
}
