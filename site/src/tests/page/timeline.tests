// Reads back the timeline's bars and marks, against answers that were worked out by hand.
import test_tabs { css, open_tab, role }
import ../../app
import ../helpers { sitting }
import ./page_helpers {
  all_inside, checks_listed, choose_from_menu, is_inside, open_with_lines, open_with_notes,
  spans_drawn, times_drawn,
}

with test_tabs

test "attendance is drawn against the quorum" {
  tab = open_tab("/")
  expect spans_drawn(tab, ".step.short") == ["22:07-22:16", "23:47-23:58"]
  expect tab.texts(css(".step.short")) == ["7", "7"]

  // Nine are eligible at the start, so the line for a quorum of 8 is a ninth of the way down.
  first = tab.bounding_boxes(css(".step-eligible"))[0]
  line = tab.bounding_box(css(".quorum-line"))
  expect (line.y + line.height - first.y - first.height / 9.0).abs() < 1.0
}

test "an amendment is drawn inside what it amends, and each vote where it was taken" {
  tab = open_tab("/")
  expect spans_drawn(tab, ".proposal")[..6]
    == ["18:36-19:33", "20:24-20:55", "21:03-21:12", "18:59-19:33", "20:24-20:44", "19:12-19:24"]

  boxes = tab.bounding_boxes(css(".proposal"))
  for (outer, inner) in [(boxes[0], boxes[3]), (boxes[3], boxes[5])] {
    expect outer.y < inner.y and inner.y + inner.height < outer.y + outer.height
  }

  expect tab.count(css(".vote-mark")) == 12
  expect times_drawn(tab, ".flagged .vote-mark") == ["21:12", "23:55"]
}

test "a member's lane shows when she was eligible, stood aside and spoke" {
  tab = open_tab("/")
  hale = "[aria-label='Gwen Hale']"
  expect spans_drawn(tab, "{hale} [data-standing=eligible]")
    == ["18:00-18:25", "19:33-20:14", "21:15-23:32"]
  expect spans_drawn(tab, "{hale} [data-standing=aside_in_room]") == ["18:25-18:27", "21:06-21:15"]
  expect spans_drawn(tab, "{hale} [data-standing=aside_outside]") == ["18:27-19:33", "20:24-21:06"]
  expect spans_drawn(tab, "{hale} .speech") == ["19:52-19:55", "21:26-21:30"]
  expect times_drawn(tab, "{hale} .interest") == ["18:05"]
}

test "the chart counts only the eligible, with those who stood aside in the room on top" {
  tab = open_tab("/")
  choose_from_menu(tab, "Allotments committee, 40 minutes")
  expect spans_drawn(tab, ".step") == [
    "10:00-10:08", "10:08-10:11", "10:11-10:24", "10:24-10:27", "10:27-10:34", "10:34-10:37",
    "10:37-10:40",
  ]
  expect tab.texts(css(".step")) == ["4", "5", "4", "5", "5", "4", "4"]
  expect spans_drawn(tab, ".step-aside") == ["10:11-10:24"]

  four = tab.bounding_boxes(css(".step-eligible"))[2]
  expect (four.height - 4.0 * tab.bounding_box(css(".step-aside")).height).abs() < 1.0
}

test "each count on the chart is whole: inside its bar, or above one that's too low for it" {
  names = List.filled_by(16, number => "Member{number}")
  arrivals = List.filled_by(16, number => "18:{10 + number} Member{number} arrives")
  tab = open_with_notes(
    "Members: {names.join(", ")}\n18:09 Item 1\n{arrivals.join("\n")}\n18:26 Close"
  )
  tab.click(role(:tab, "Timeline"))
  expect tab.texts(css(".step span")) == List.filled_by(17, count => "{count}")
  expect all_inside(tab, ".step span", ".quorum-lane .track")

  bars = tab.bounding_boxes(css(".step-eligible"))
  for count, label in tab.bounding_boxes(css(".step span")) {
    expect if count <= 3 {
      label.y + label.height < bars[count].y + 0.5
    } else {
      is_inside(label, bars[count])
    }
  }
}

test "what wasn't carried is marked so, and each outcome is put in words" {
  tab = open_tab("/")
  expect spans_drawn(tab, ".proposal.fallen") == ["19:12-19:24", "21:30-21:37", "22:59-23:17"]
  expect times_drawn(tab, "[data-result=lost]") == ["19:24", "23:17"]
  tab.click("Item 5: Library opening hours")
  expect tab.texts(css(".outcome"))
    == ["Carried on the casting vote: 5 for, 5 against", "Withdrawn"]
}

test "the key has the mark of each result, as the timeline draws it" {
  tab = open_with_notes(
    "Members: Ash, Birch\n18:00 Present: all\n18:10 Vote: 2-0\n18:20 Vote: 0-2\n18:30 Vote: 1-1\n18:40 Close"
  )
  tab.click(role(:tab, "Timeline"))
  expect tab.texts(css(".legend li:has(.key-vote)")) == ["Carried", "Lost", "Tied"]
  for index, result in ["carried", "lost", "tied"] {
    sample = ".legend li:nth-child({index + 1} of :has(.key-vote)) .key-vote"
    mark = "[data-result={result}]"
    stroke = tab.attribute(css("{sample} path:first-child"), "d")
    expect stroke is not none and stroke == tab.attribute(css("{mark} path:first-child"), "d")
  }
}

test "roll calls, apologies and walking out show in the checks, the lanes and the chart" {
  tab = open_with_notes("""
    Quorum: 2
    Members: Ann Ash, Bo Birch, Cy Cole, Di Dale
    18:00 Present: all
    18:00 Apologies: Dale
    18:00 Item 1
    18:10 Present: Ash
    18:10 Present: Cole
    18:15 Present: Birch (from 18:40)
    18:20 Item 2
    18:25 Cole declares an interest and leaves
    18:30 Close
    """)
  expect checks_listed(tab) == [
    "Only Bo Birch’s role can go in brackets here. Give a later arrival or a departure a timed line of its own.",
    "Bo Birch was present, but isn’t in this roll call. Was a departure missed?",
  ]
  expect tab.texts(css(".checks button")) == ["Edit line 8", "Show 18:10", "Edit line 7"]

  tab.click(role(:tab, "Timeline"))
  expect spans_drawn(tab, ".people [data-standing=eligible]")
    == ["18:00-18:30", "18:00-18:10", "18:00-18:20"]
  expect spans_drawn(tab, ".people [data-standing=aside_outside]") == ["18:25-18:30"]
  expect tab.texts(css(".step")) == ["3", "2", "1", "1"]
}

test "a long list of numbers keeps to one line of its bar" {
  tab = open_with_lines(sitting("18:00 Items 10, 11, 12, 13, 14 and 15: Grants / 18:08 Item ends"))
  tab.resize(each(320, 1300), 800)
  tab.click(role(:tab, "Timeline"))
  expect tab.count(css(".sitting-label > *")) == 2
  expect all_inside(tab, ".sitting-label > *", ".sitting")
}
