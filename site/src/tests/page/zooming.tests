// Zooming the timeline and moving along it, and the notes that show close up.
import test_tabs { css, open_tab, role, wait }
import ../../app
import ../../examples/examples
import ./page_helpers { choose_from_menu, in_view, open_with_notes, spans_drawn }

with test_tabs

test "zooming in reaches the notes themselves, and Show all goes back" {
  tab = open_tab("/")
  expect tab.count(css(".note-column")) == 0 and tab.is_disabled("Zoom out")
  tab.click("Zoom in to read the notes")
  wait(1s)
  expect tab.texts(css(".note-column li")).has("20:55 Recess: to clear the gallery")
  expect spans_drawn(tab, ".recess").has("20:55-21:03")
  tab.click("Show all")
  wait(1s)
  expect in_view(tab) == "18:00 to 00:00"
}

test "zooming to the notes goes to the pinned moment, wherever the button is" {
  tab = open_tab("/")
  tab.click("Vote at 19:24")
  tab.click("Zoom in to read the notes")
  wait(1s)
  expect tab.texts(css(".note-column li")).has("19:24 Vote: 4 for, 6 against")
}

test "quick presses of Zoom in all count, as far as the closest zoom" {
  tab = open_tab("/")
  for _ in 0..2 { tab.click("Zoom in") }
  wait(1s)
  expect in_view(tab) == "20:22 to 21:56"  // A quarter of the meeting, about the cursor at 21:12.
  for _ in 0..5 { tab.click("Zoom in") }
  wait(1s)
  expect tab.is_disabled("Zoom in")
}

test "a drag moves the timeline with the pointer, and a canceled touch lets go" {
  tab = open_tab("/")
  for _ in 0..2 { tab.click("Zoom in") }
  wait(1s)
  half_hour = tab.bounding_box(css(".backdrop")).width * 30.0 / 94.5
  tab.finger_down(css(".people"), 200.0, 20.0)
  tab.finger_move(css(".people"), 200.0 + half_hour, 20.0)
  tab.cancel_touch()
  expect in_view(tab) == "19:52 to 21:26"
  tab.point_at(css(".people"), 300.0, 20.0)
  expect in_view(tab) == "19:52 to 21:26"
  tab.point_at(css(".overview"), 1.0, 5.0)
  tab.pointer_down()
  tab.pointer_up()
  expect in_view(tab) == "18:00 to 19:26"
}

test "two fingers zoom the timeline" {
  tab = open_tab("/")
  tab.finger_down(css(".people"), 400.0, 20.0)
  tab.finger_down(css(".people"), 500.0, 20.0, finger: 2)
  tab.finger_move(css(".people"), 600.0, 20.0, finger: 2)
  window = tab.bounding_box(css(".overview-window")).width
  expect (window / tab.bounding_box(css(".overview")).width - 0.5).abs() < 0.01
}

test "a double click zooms in, and then the wheel moves along only when it's turned sideways" {
  tab = open_tab("/")
  tab.double_click(css(".quorum-lane .track"))
  wait(1s)
  expect in_view(tab) == "19:57 to 22:03"
  tab.scroll_by(css(".quorum-lane"), 0.0, 100.0)
  expect in_view(tab) == "19:57 to 22:03"
  tab.scroll_by(css(".quorum-lane"), tab.bounding_box(css(".backdrop")).width / 3.0, 0.0)
  expect in_view(tab) == "20:39 to 22:45"
}

test "close up, every timed line is written out once, and one can be chosen" {
  tab = open_tab("/")
  choose_from_menu(tab, "Allotments committee, 40 minutes")
  timed = examples.allotments.lines().filter(line => line.starts_with("10:"))
  expect tab.texts(css(".note-column li")) == timed.map(line => Text(line))
  tab.click("10:34 Mehta leaves")
  expect tab.texts(css(".chamber > header span, .exceptions dd"))
    == ["Recess", "Nobody", "Dan Mehta"]
}

test "the first and last notes can be read whole, though they aren't at round times" {
  tab = open_with_notes("10:07 Note: first\n10:31 Note: last")
  tab.click(role(:tab, "Timeline"))
  track = tab.bounding_box(css(".backdrop"))
  expect tab.texts(css(".note-column li")) == ["10:07 Note: first", "10:31 Note: last"]
  for box in tab.bounding_boxes(css(".note-column li")) {
    expect box.width > 100.0
      and box.x >= track.x
      and box.x + box.width <= track.x + track.width + 1.0
  }
}
