import test_tabs { css, open_tab }
import ../helpers/canvases {
  badges, color_on, drag_on, hidden_scope, in_view, lone_points, own_scope, point_on, screens,
  slide, touch,
}
import ../helpers/controls { choose, filters, turn }
import ../helpers/fixtures { built }
import ../helpers/saves { open_game, open_window }
import ../rules/dealing { deal }
import ../rules/layout { Layout }
import ../rules/optics { Flake, Setting, color_of }
import ../rules/picture { Picture }
import ../rules/shape { at, polar }

with test_tabs

test "dragging a ring turns both filters, or just one if they don't turn together" {
  tab = open_tab("/")
  drag_on(tab, hidden_scope, polar(108.0, 200.0), polar(108.0, 232.0))
  expect filters(tab) == "30 120"
  tab.click("Turn together")
  drag_on(tab, hidden_scope, polar(119.0, 10.0), polar(119.0, -35.0))
  expect filters(tab) == "30 75"
  point_on(tab, hidden_scope, polar(119.0, 90.0))
  expect filters(tab) == "30 75"
}

test "a ring's tab is drawn at its angle" {
  tab = open_tab("/")
  turn(tab, "Bottom filter", 30)
  expect color_on(tab, hidden_scope, polar(108.0, 39.5)) == (227, 183, 102)
  expect color_on(tab, hidden_scope, polar(119.0, 127.0)) == (143, 207, 221)
}

test "a second finger is ignored, and an interrupted touch lets go" {
  tab = open_tab("/")
  touch(tab, hidden_scope, polar(108.0, 0.0))
  touch(tab, hidden_scope, polar(119.0, 180.0), finger: 2)
  slide(tab, hidden_scope, polar(119.0, 240.0), finger: 2)
  tab.finger_up(finger: 2)
  expect filters(tab) == "0 90"
  slide(tab, hidden_scope, polar(108.0, 15.0))
  tab.cancel_touch()
  drag_on(tab, hidden_scope, polar(108.0, 90.0), polar(108.0, 120.0))
  expect filters(tab) == "45 135"
}

test "the hidden stack is lit only at the angles of a snapshot" {
  tab = open_tab("/")
  empty_stage = at(-60, -50)
  unlit = color_on(tab, hidden_scope, empty_stage)
  tab.click("Take a snapshot")
  expect color_on(tab, hidden_scope, empty_stage) == (0, 0, 0)
  expect tab.texts(css("#hidden small")) == ["snapshot 1"]
  turn(tab, "Bottom filter", 15)
  expect color_on(tab, hidden_scope, empty_stage) == unlit and unlit != (0, 0, 0)
  expect tab.texts(css("#hidden small")) == ["no snapshot at these angles"]
}

// A point for each pile of flakes that has one clear of the lines that are drawn along the edges.
fn clear_spots(layout: Layout) -> Map<List<Int>, Point> {
  var spots = Map<List<Int>, Point>()
  for x in -99..100 by 2 {
    for y in -99..100 by 2 {
      point = at(x, y)
      flakes = layout.flakes_at(point)
      if flakes.is_empty() or spots.has(flakes) { continue }
      if layout.places.all(place => place.outline.depth(point).abs() > 2.0) {
        spots[flakes] = point
      }
    }
  }

  spots
}

test "both stages show each pile in the color of all its flakes, lowest first" {
  set_time_limit(120s)
  picture = each(Picture.all)

  // Crossed filters would show a pile the same either way up.
  setting = Setting { bottom: 15, top: 45, test_flake: if picture.number() > 2 { 0 } else { none } }
  (hidden, own) = (deal(picture, 1), deal(picture, 2))
  var game = built(picture, hidden, own)
  game.snap(setting)
  tab = open_game(game)

  spots = clear_spots(picture.layout())
  expect picture.regions().all(region => region.area < 50.0 or spots.has(region.flakes))
  for flakes, point in spots {
    expect color_on(tab, hidden_scope, point) == lit(flakes.map(i => hidden[i]), setting)

    // The chosen flake is ruled along its grain, so this chooses one that lies elsewhere.
    elsewhere = List.filled_by(own.size, i => i).first_where(i => not flakes.has(i))
    choose(tab, letter(elsewhere else panic("no pile has every flake")))
    expect color_on(tab, own_scope, point) == lit(flakes.map(i => own[i]), setting)
  }
}

fn lit(pile: [Flake], setting: Setting) -> (Int, Int, Int) {
  color = color_of(pile, setting.pose())
  (color.red, color.green, color.blue)
}

test "on a phone, half of the peacock's head is in view, in its own color on each stage" {
  set_time_limit(120s)
  var hidden = deal(:peacock, 1), own = deal(:peacock, 1)
  hidden[8] = Flake { sheets: 8, grain: 45 }
  own[8] = Flake { sheets: 5, grain: 45 }
  tab = open_game(built(:peacock, hidden, own))
  tab.resize(360, 740, pixel_ratio: 3.0)
  tab.click("Take a snapshot")

  head = lone_points(Picture.peacock.layout())[8]
  for (stage, color) in [("hidden", (39, 131, 247)), ("own", (106, 229, 241))] {
    seen = in_view(head, badges(tab, stage))
    expect 2 * seen.size >= head.size
    middle = Point { x: seen.sum(point => point.x), y: seen.sum(point => point.y) } / F64(seen.size)
    expect color_on(tab, css("#{stage} canvas"), middle) == color
  }
}

test "on a phone, half of the butterfly's head is in view" {
  set_time_limit(120s)
  tab = open_window(:butterfly)
  tab.resize(360, 740)
  head = lone_points(Picture.butterfly.layout())[5]
  for stage in ["hidden", "own"] {
    expect 2 * in_view(head, badges(tab, stage)).size >= head.size
  }
}

test "on any screen, letters leave half of each flake's lone part in view, and lie on their own" {
  set_time_limit(120s)
  picture = each(Picture.all)
  parts = lone_points(picture.layout())
  tab = open_window(picture)
  for (width, height) in screens {
    tab.resize(width, height)
    for stage in ["hidden", "own"] {
      least_width = max(12.0, 0.04 * tab.bounding_box(css("#{stage} canvas")).width)
      expect tab.bounding_boxes(css("#{stage} .letter")).all(box => box.width >= least_width)

      letters = badges(tab, stage)
      for flake, points in parts {
        expect 2 * in_view(points, letters).size >= points.size

        // A letter lies far more on its own flake than on all of the others together.
        under = parts.map(part => part.count(point => letters[flake].hides(point)))
        expect under[flake] > 2 * (under.sum() - under[flake])
      }
    }
  }
}

test "a press on any letter chooses its flake" {
  set_time_limit(120s)
  tab = open_window(each(Picture.all))
  tab.resize(360, 740)
  for flake, badge in reverse badges(tab, "own") {
    point_on(tab, own_scope, badge.center)
    tab.pointer_down()
    tab.pointer_up()
    expect tab.texts(css("#own .letter.chosen")) == [letter(flake)]
  }
}
