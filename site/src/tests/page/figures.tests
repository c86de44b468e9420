// Reads back the smaller figures and marks, against answers worked out by hand from the examples.
import test_tabs { css, open_tab, role }
import ../../app
import ../../examples/examples
import ./page_helpers {
  all_inside, checks_listed, choose_from_menu, is_inside, open_with_notes, spans_drawn, times_drawn,
}

with test_tabs

test "the chart counts only the eligible, with those who stood aside in the room on top" {
  tab = open_tab("/")
  choose_from_menu(tab, "Allotments committee, 40 minutes")
  expect spans_drawn(tab, ".step") == [
    "10:00-10:08", "10:08-10:11", "10:11-10:24", "10:24-10:27", "10:27-10:34", "10:34-10:37",
    "10:37-10:40",
  ]
  expect tab.texts(css(".step")) == ["4", "5", "4", "5", "5", "4", "4"]
  expect spans_drawn(tab, ".step-aside") == ["10:11-10:24"]

  four = tab.bounding_boxes(css(".step-eligible"))[2]
  expect (four.height - 4.0 * tab.bounding_box(css(".step-aside")).height).abs() < 1.0
}

test "what wasn't carried is marked so, and each outcome is put in words" {
  tab = open_tab("/")
  expect spans_drawn(tab, ".proposal.fallen") == ["19:12-19:24", "21:30-21:37", "22:59-23:17"]
  expect times_drawn(tab, "[data-result=lost]") == ["19:24", "23:17"]
  tab.click("Item 5: Library opening hours")
  expect tab.texts(css(".outcome"))
    == ["Carried on the casting vote: 5 for, 5 against", "Withdrawn"]
}

test "close up, every timed line is written out once, and one can be chosen" {
  tab = open_tab("/")
  choose_from_menu(tab, "Allotments committee, 40 minutes")
  timed = examples.allotments.lines().filter(line => line.starts_with("10:"))
  expect tab.texts(css(".note-column li")) == timed.map(line => Text(line))
  tab.click("10:34 Mehta leaves")
  expect tab.texts(css(".chamber > header span, .exceptions dd"))
    == ["Recess", "Nobody", "Dan Mehta"]
}

test "a meeting that's opened again starts from its first flagged vote" {
  tab = open_tab("/")
  tab.click("Vote at 19:24")
  choose_from_menu(tab, "Allotments committee, 40 minutes")
  choose_from_menu(tab, "Town council, six hours")
  expect tab.texts(css(".chamber > header time")) == ["21:12"]
}

test "roll calls, apologies and walking out show in the checks, the lanes and the chart" {
  tab = open_with_notes("""
    Quorum: 2
    Members: Ann Ash, Bo Birch, Cy Cole, Di Dale
    18:00 Present: all
    18:00 Apologies: Dale
    18:00 Item 1
    18:10 Present: Ash
    18:10 Present: Cole
    18:15 Present: Birch (from 18:40)
    18:20 Item 2
    18:25 Cole declares an interest and leaves
    18:30 Close
    """)
  expect checks_listed(tab) == [
    "Only Bo Birch’s role can go in brackets here. Give a later arrival or a departure a timed line of its own.",
    "Bo Birch was present, but isn’t in this roll call. Was a departure missed?",
  ]
  expect tab.texts(css(".checks button")) == ["Edit line 8", "Show 18:10", "Edit line 7"]

  tab.click(role(:tab, "Timeline"))
  expect spans_drawn(tab, ".people [data-standing=eligible]")
    == ["18:00-18:30", "18:00-18:10", "18:00-18:20"]
  expect spans_drawn(tab, ".people [data-standing=aside_outside]") == ["18:25-18:30"]
  expect tab.texts(css(".step")) == ["3", "2", "1", "1"]
}

test "the key has the mark of each result, as the timeline draws it" {
  tab = open_with_notes(
    "Members: Ash, Birch\n18:00 Present: all\n18:10 Vote: 2-0\n18:20 Vote: 0-2\n18:30 Vote: 1-1\n18:40 Close"
  )
  tab.click(role(:tab, "Timeline"))
  expect tab.texts(css(".legend li:has(.key-vote)")) == ["Carried", "Lost", "Tied"]
  for index, result in ["carried", "lost", "tied"] {
    sample = ".legend li:nth-child({index + 1} of :has(.key-vote)) .key-vote"
    mark = "[data-result={result}]"
    stroke = tab.attribute(css("{sample} path:first-child"), "d")
    expect stroke is not none and stroke == tab.attribute(css("{mark} path:first-child"), "d")
  }
}

test "each count on the chart is whole: inside its bar, or above one that's too low for it" {
  names = List.filled_by(16, number => "Member{number}")
  arrivals = List.filled_by(16, number => "18:{10 + number} Member{number} arrives")
  tab = open_with_notes(
    "Members: {names.join(", ")}\n18:09 Item 1\n{arrivals.join("\n")}\n18:26 Close"
  )
  tab.click(role(:tab, "Timeline"))
  expect tab.texts(css(".step span")) == List.filled_by(17, count => "{count}")
  expect all_inside(tab, ".step span", ".quorum-lane .track")

  bars = tab.bounding_boxes(css(".step-eligible"))
  for count, label in tab.bounding_boxes(css(".step span")) {
    expect if count <= 3 {
      label.y + label.height < bars[count].y + 0.5
    } else {
      is_inside(label, bars[count])
    }
  }
}
