import test_tabs { css, open_tab, wait }
import ./tests/page/page_helpers { Chamber, chamber, in_view, spans_drawn, times_drawn }

with test_tabs

test "the page opens on the invented council, with a bar for each sitting" {
  tab = open_tab("/")
  expect tab.texts(css("h1")) == ["Saltmarsh Town Council"]
  expect tab.count(css(".sitting")) == 12
  expect spans_drawn(tab, ".sitting")[2..6]
    == ["18:25-19:33", "20:24-20:55", "21:03-21:15", "19:33-20:09"]
  expect spans_drawn(tab, ".recess") == ["20:09-20:24", "20:55-21:03", "22:16-22:25"]
}

test "attendance is drawn against the quorum" {
  tab = open_tab("/")
  expect spans_drawn(tab, ".step.short") == ["22:07-22:16", "23:47-23:58"]
  expect tab.texts(css(".step.short")) == ["7", "7"]

  // Nine are eligible at the start, so the line for a quorum of 8 is a ninth of the way down.
  first = tab.bounding_boxes(css(".step-eligible"))[0]
  line = tab.bounding_box(css(".quorum-line"))
  expect (line.y + line.height - first.y - first.height / 9.0).abs() < 1.0
}

test "an amendment is drawn inside what it amends, and each vote where it was taken" {
  tab = open_tab("/")
  expect spans_drawn(tab, ".proposal")[..6]
    == ["18:36-19:33", "20:24-20:55", "21:03-21:12", "18:59-19:33", "20:24-20:44", "19:12-19:24"]

  boxes = tab.bounding_boxes(css(".proposal"))
  for (outer, inner) in [(boxes[0], boxes[3]), (boxes[3], boxes[5])] {
    expect outer.y < inner.y and inner.y + inner.height < outer.y + outer.height
  }

  expect tab.count(css(".vote-mark")) == 12
  expect times_drawn(tab, ".flagged .vote-mark") == ["21:12", "23:55"]
}

test "a member's lane shows when she was eligible, stood aside and spoke" {
  tab = open_tab("/")
  hale = "[aria-label='Gwen Hale']"
  expect spans_drawn(tab, "{hale} [data-standing=eligible]")
    == ["18:00-18:25", "19:33-20:14", "21:15-23:32"]
  expect spans_drawn(tab, "{hale} [data-standing=aside_in_room]") == ["18:25-18:27", "21:06-21:15"]
  expect spans_drawn(tab, "{hale} [data-standing=aside_outside]") == ["18:27-19:33", "20:24-21:06"]
  expect spans_drawn(tab, "{hale} .speech") == ["19:52-19:55", "21:26-21:30"]
  expect times_drawn(tab, "{hale} .interest") == ["18:05"]
}

test "zooming in reaches the notes themselves, and Show all goes back" {
  tab = open_tab("/")
  expect tab.count(css(".note-column")) == 0 and tab.is_disabled("Zoom out")
  tab.click("Zoom in to read the notes")
  wait(1s)
  expect tab.texts(css(".note-column li")).has("20:55 Recess: to clear the gallery")
  expect spans_drawn(tab, ".recess").has("20:55-21:03")
  tab.click("Show all")
  wait(1s)
  expect in_view(tab) == "18:00 to 00:00"
}

test "zooming to the notes goes to the pinned moment, wherever the button is" {
  tab = open_tab("/")
  tab.click("Vote at 19:24")
  tab.click("Zoom in to read the notes")
  wait(1s)
  expect tab.texts(css(".note-column li")).has("19:24 Vote: 4 for, 6 against")
}

test "quick presses of Zoom in all count, as far as the closest zoom" {
  tab = open_tab("/")
  for _ in 0..2 { tab.click("Zoom in") }
  wait(1s)
  expect in_view(tab) == "20:22 to 21:56"  // A quarter of the meeting, about the cursor at 21:12.
  for _ in 0..5 { tab.click("Zoom in") }
  wait(1s)
  expect tab.is_disabled("Zoom in")
}

test "a drag moves the timeline with the pointer, and a canceled touch lets go" {
  tab = open_tab("/")
  for _ in 0..2 { tab.click("Zoom in") }
  wait(1s)
  half_hour = tab.bounding_box(css(".backdrop")).width * 30.0 / 94.5
  tab.finger_down(css(".people"), 200.0, 20.0)
  tab.finger_move(css(".people"), 200.0 + half_hour, 20.0)
  tab.cancel_touch()
  expect in_view(tab) == "19:52 to 21:26"
  tab.point_at(css(".people"), 300.0, 20.0)
  expect in_view(tab) == "19:52 to 21:26"
  tab.point_at(css(".overview"), 1.0, 5.0)
  tab.pointer_down()
  tab.pointer_up()
  expect in_view(tab) == "18:00 to 19:26"
}

test "the agenda gives each item's own time, and the meeting's totals" {
  tab = open_tab("/")
  expect tab.texts(css(".figures dd")) == ["6 h", "32 min", "67", "12"]
  expect tab.has_text(css("[role=treeitem]", showing: "Ropewalk"), "1 h 51 min")
  tab.click(css("[role=treeitem]", showing: "Harbour dues"))
  expect tab.texts(css(".item-panel h2")) == ["Item 4: Harbour dues"]
  expect tab.texts(css(".speaking tbody td")) == [
    "Sam Ashby", "2", "11", "Jonah Castell", "2", "8", "Owen Pryce", "1", "6", "Ivy Shaw", "1", "4",
    "Gwen Hale", "1", "3",
  ]
}

test "selecting any part of an item gives its time, its motions and a paragraph to copy" {
  tab = open_tab("/")
  tab.click("Item 3: Sale of the Ropewalk car park, part 2")
  expect tab.texts(css(".figures dd")) == ["1 h 51 min", "59 min", "22", "9–10"]
  expect spans_drawn(tab, ".selected-band") == ["18:25-19:33", "20:24-20:55", "21:03-21:15"]
  expect tab.texts(css(".proposals .proposals .proposals .outcome")) == ["Lost: 4 for, 6 against"]
  expect tab.texts(css(".proposals .flag"))
    == ["Flagged. 11 ballots from 10 eligible members present."]

  tab.click("Copy paragraph")
  expect tab.copied() == tab.texts(css(".paragraph"))[0]
  expect tab.copied()
    == [
      "Item 3 (Sale of the Ropewalk car park) was considered from 18:25 to 19:33, from 20:24 to 20:55",
      "and from 21:03 to 21:15, for 111 minutes in all. Present throughout: Amara Okafor, Tom Reyes,",
      "Ivy Shaw, Dev Banerjee, Fiona Lindqvist, Owen Pryce, Maud Whitlock, Jonah Castell and Kit",
      "Yardley. Present for part: Nadia Farouk (from 18:47). Apologies: Len Dunmore. Gwen",
      "Hale stood aside (her brother is bidding for the site), was in the room until 18:27 and from",
      "21:06, and was not counted toward the quorum. Between 9 and 10 members were eligible to vote,",
      "and the quorum of 8 was met throughout. The vote at 21:12 is flagged. 11 ballots from 10",
      "eligible members present.",
    ].join(" ")
}

test "the panel steps through the items, zooms to one and goes back to them all" {
  tab = open_tab("/")
  tab.click("Item 1: Minutes and interests")
  expect tab.is_disabled("Previous item")
  tab.click("Next item")
  tab.click("Zoom to item")
  wait(1s)
  expect in_view(tab) == "18:08 to 18:25"
  tab.click("All items")
  expect tab.count(css(".item-panel, .selected-band")) == 0
}

test "a drag that starts on an item doesn't select it, but the next press of a key does" {
  tab = open_tab("/")
  tab.point_at("Item 4: Harbour dues", 10.0, 10.0)
  tab.pointer_down()
  tab.point_at("Item 4: Harbour dues", 40.0, 10.0)
  tab.pointer_up()
  expect tab.count(css(".item-panel")) == 0
  tab.press_in("Item 4: Harbour dues", "enter")
  expect tab.count(css(".item-panel")) == 1
}

test "the chamber opens on the first flagged vote, and follows the pointer only while it's there" {
  tab = open_tab("/")
  expect chamber(tab)
    is Chamber { time: "21:12", eligible: "10", aside: "Gwen Hale", absent: "Len Dunmore", .. }
  expect tab.count(css(".exceptions .more")) == 0
  expect tab.texts(css(".latest-note .flag")) == ["11 ballots from 10 eligible members present."]
  expect tab.count(css("[data-seat=eligible]")) == 10
  expect tab.name_of(css("[data-seat=aside_in_room]")) == "Gwen Hale: stood aside, in the room"

  tab.hover(css("[aria-label='Maud Whitlock'] .speech.tone-6"))
  expect chamber(tab) is Chamber {
    eligible: "7",
    aside: "Tom Reyes, Kit Yardley",
    absent: "Owen Pryce, Jonah Castell, Len Dunmore",
    ..,
  }

  expect tab.count(css(".exceptions .more")) == 0
  expect tab.texts(css(".verdict")) == ["short of 8"]
  expect tab.name_of(css(".has-floor")) == "Maud Whitlock: eligible"
  tab.hover(css("h1"))
  expect chamber(tab).time == "21:12"
}

test "any part of a vote's mark pins that vote, and the buttons step on a line at a time" {
  tab = open_tab("/")
  tab.point_at("Vote at 21:49", 15.0, 8.0)
  expect chamber(tab).time == "21:49"
  tab.pointer_down()
  tab.pointer_up()
  tab.hover(css("h1"))
  expect times_drawn(tab, ".cursor-line") == ["21:49"]
  tab.click("Next note")
  tab.click("Next note")
  expect tab.texts(css(".latest-note"))
    == ["21:52 Reyes and Yardley stand aside: trustees of the club"]
  expect chamber(tab).eligible == "8"
}

test "selecting an item from the agenda takes the chamber to its start" {
  tab = open_tab("/")
  tab.click(css("[role=treeitem]", showing: "Harbour dues"))
  expect chamber(tab)
    is Chamber { time: "19:33", eligible: "11", aside: "Nobody", absent: "Len Dunmore", .. }
  expect tab.count(css(".exceptions .more")) == 0
}

test "the keys go round the flagged votes, and step through the items and the notes" {
  tab = open_tab("/")
  for expected in ["23:55", "21:12"] {
    tab.press("f")
    expect chamber(tab).time == expected
  }

  for key in ["k", "j", "k", "z", "n", "n", "p"] { tab.press(key) }
  wait(1s)
  expect tab.texts(css(".item-panel h2")) == ["Item 8: Gulls"] and in_view(tab) == "23:31 to 23:58"
  expect tab.texts(css(".note-column [aria-current=true]"))[0].starts_with("23:33 Yardley moves")
  tab.press_in(css(".lanes"), "0")
  expect in_view(tab) == "18:00 to 00:00"
  tab.press("?")
  expect tab.is_visible("Next flagged vote")
}

test "every screen fits a phone, where a tap on an item brings its details into sight" {
  tab = test_tabs.open_blank_tab()
  tab.add_touch_screen()
  tab.resize(360, 700)
  tab.visit("/")
  tab.tap("Item 3: Sale of the Ropewalk car park")
  wait(1s)
  expect 0.0 < tab.bounding_box(css(".item-panel h2")).y < 400.0
  for screen in ["Timeline", "Notes", "Minutes"] {
    tab.tap(test_tabs.role(:tab, screen))
    expect not tab.overflows_horizontally(css("html"))
  }
}

test "two fingers zoom the timeline" {
  tab = open_tab("/")
  tab.finger_down(css(".people"), 400.0, 20.0)
  tab.finger_down(css(".people"), 500.0, 20.0, finger: 2)
  tab.finger_move(css(".people"), 600.0, 20.0, finger: 2)
  window = tab.bounding_box(css(".overview-window")).width
  expect (window / tab.bounding_box(css(".overview")).width - 0.5).abs() < 0.01
}

test "a double click zooms in, and then the wheel moves along only when it's turned sideways" {
  tab = open_tab("/")
  tab.double_click(css(".quorum-lane .track"))
  wait(1s)
  expect in_view(tab) == "19:57 to 22:03"
  tab.scroll_by(css(".quorum-lane"), 0.0, 100.0)
  expect in_view(tab) == "19:57 to 22:03"
  tab.scroll_by(css(".quorum-lane"), tab.bounding_box(css(".backdrop")).width / 3.0, 0.0)
  expect in_view(tab) == "20:39 to 22:45"
}

test "clicking and typing at random never breaks the page" {
  set_time_limit(120s)
  open_tab("/").run_random_steps(80)
}
