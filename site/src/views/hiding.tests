import test_tabs { BrowserTab, css, open_tab, role }
import ../helpers/canvases {
  badges, color_on, drag_on, in_view, lone_points, screens, studio_scope,
}
import ../helpers/controls {
  build_flake, flakes_shown, hide, is_open, open_studio, position, save_picture_and_wait, snap_at,
  stars_of, stars_won, turn, win_two_moons, window_count,
}
import ../helpers/fixtures { game_of, nine_discs, plain_design, two_moons }
import ../helpers/saves { open_made }
import ../paint/rose { rose_radius }
import ../rules/cut as cuts { Cut }
import ../rules/lettering { letter }
import ../rules/shape { Point, at }

with test_tabs

test "a hidden window is veiled, is won as ours are, and is veiled again with its stars kept" {
  set_time_limit(180s)
  tab = open_studio()
  build_flake(tab, "A", 7, 30)
  build_flake(tab, "B", 5, 120)
  hide(tab, "   ")
  expect tab.texts(role(:alert)) == ["A title needs 1 to 30 characters."]
  tab.type("Title", " Two moons ")
  tab.click("Hide it")
  expect is_open(tab, 7) and tab.is_visible("3 of 3 left")
  expect tab.is_visible("Test flake in") and not tab.is_visible("Start over")
  expect not tab.screen().contains("Two moons")
  expect flakes_shown(tab) == ["4 sheets 45°", "6 sheets 30°"]

  tab.click("Make a window")
  expect flakes_shown(tab) == ["4 sheets 45°", "3 sheets 45°"]
  tab.click("Window 7")
  build_flake(tab, "A", 7, 30)
  build_flake(tab, "B", 5, 30)
  tab.click("Lift the veil")
  tab.reload()
  expect tab.texts(role(:alert)) == ["Try 1 didn't lift the veil. Look again at B."]
  win_two_moons(tab)
  expect tab.screen().contains("Two moons") and stars_won(tab) == "2 of 3 stars"

  tab.click("Start over")
  tab.click("Veil it again")
  expect tab.is_visible("3 of 3 left") and stars_of(tab, 7) == "2 of 3 stars"
  expect flakes_shown(tab) == ["4 sheets 45°", "6 sheets 30°"]
}

test "an unveiled made window is stained glass, fits a phone, and can be saved as a picture" {
  set_time_limit(120s)
  tab = open_made([two_moons("W".repeat(30))])
  tab.resize(360, 740)
  win_two_moons(tab)
  expect tab.texts(css(".eyebrow")).join("").lower_ascii() == "window 7 of 7, unveiled"
  expect not tab.overflows_horizontally(css("html"))
  turn(tab, "Bottom filter", 165)
  expect color_on(tab, css(".rose canvas"), at(-35, 0), reach: rose_radius) == (251, 97, 190)
  save_picture_and_wait(tab)
  expect tab.downloads() is [file] and file.name == "mica-window-7.png"
  tab.click("Go on to window 1")
  expect tab.is_visible("6 of 6 left")
}

test "on a phone, nine discs are placed and hidden, and three snapshots win three stars" {
  set_time_limit(300s)
  tab = open_studio()
  tab.resize(360, 740)
  for _ in 0..7 { tab.click("Add a flake") }
  for index, disc in nine_discs {
    build_flake(tab, letter(index), 9 - index, 15 * index)
    tab.click("Small")
    from = middle_of_chosen(tab)
    drag_on(tab, studio_scope, from, disc.middle())
    expect position(tab) == "{letter(index)} is at ({disc.x}, {disc.y})"
  }

  expect tab.is_disabled("Add a flake") and tab.has_text(css(".guide"), "Every flake has a part")
  hide(tab, "Nine")
  tab.click("Test flake in")
  for bottom in [0, 30, 60] { snap_at(tab, bottom) }
  expect tab.is_visible("Snapshot 3: filters at 60° and 150°, test flake at 105°")
  for index in 0..9 { build_flake(tab, letter(index), 9 - index, 15 * index) }
  expect tab.has_text(css(".guide"), "Lift the veil!")
  expect not tab.overflows_horizontally(css("html"))
  tab.click("Lift the veil")
  expect stars_won(tab) == "3 of 3 stars"
}

fn middle_of_chosen(tab: BrowserTab) -> Point {
  numbers = position(tab).cut('(').1.map(rest => rest.replace(")", "")) else panic("no position")
  [x, y] = numbers.split_text(", ").list().filter_map(n => n.to_int()) else panic("no position")
  at(x, y)
}

// The disc in the middle has little more than the least room that's allowed.
const hemmed_in: List<Cut> = [Cut { form: :disc, scale: :small }]
  + [(40, 0), (-40, 0), (0, 40), (0, -40)].map(((x, y)) => Cut {
    form: :square,
    scale: :small,
    x,
    y,
  })

test "on any screen, letters leave half of each lone part of a made window in view" {
  set_time_limit(120s)
  design = plain_design(each(nine_discs, hemmed_in))
  parts = lone_points(game_of(design).puzzle.layout())
  tab = open_made([design])
  for (width, height) in screens {
    tab.resize(width, height)
    for stage in ["hidden", "own"] {
      letters = badges(tab, stage)
      expect parts.all(points => 2 * in_view(points, letters).size >= points.size)
    }
  }
}

test "a made window's controls are all in view on a laptop, as ours are" {
  tab = open_made([two_moons()])
  instruments = tab.bounding_box(css(".instruments"))
  expect instruments.y + instruments.height <= 800.0
}

test "the studio and a made window stand up to a visitor who presses everything" {
  set_time_limit(240s)
  tab = open_made([two_moons()])
  tab.click("Make a window")
  tab.run_random_steps(60)
  expect tab.has_text(css("body"), "Colors in Clear Mica")
}

test "the question closes if another tab crowds a flake" {
  set_time_limit(120s)
  first = open_studio()
  first.click("Hide it for a friend")
  expect first.count(role(:dialog)) == 1
  second = open_tab("/")
  for _ in 0..9 { second.click("Move right") }
  expect position(second) == "A is at (20, 0)"
  expect first.count(role(:dialog)) == 0 and first.is_disabled("Hide it for a friend")
  expect first.texts(css(".guide")) == ["Flakes A and B each need a larger part that lies alone."]
  expect window_count(first) == 6
}
