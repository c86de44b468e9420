// The voting record: on the screen, on paper and as a file.
import csv
import test_tabs { css, role }
import ../../app
import ../helpers { planning, sitting }
import ./page_helpers {
  all_inside, checks_listed, is_inside, large_council, notes_field, open_with_lines,
  open_with_notes, store_notes,
}

with test_tabs

test "the voting record and its file have a row for each member, and a column for each recorded vote" {
  lines = [
    "18:01 Cole stands aside / 18:01 Elm leaves / 18:02 Ash moves: Paint it.",
    `18:03 Birch amends: Add "green". / 18:04 Recorded vote: for Ash, Birch / 18:05 Vote: 3 for`,
    "18:06 Item 5 / 18:07 Recorded vote: for Cole, Elm; against Ash; abstaining Birch",
  ].join(" / ")
  tab = open_with_lines("{lines} / 18:10 Close", above: planning)
  expect tab.texts(css("[data-kind=flagged_vote] :is(button, p)")) == [
    "Show 18:07",
    "Edit line 13",
    "Ed Elm voted, but was not in the room. Counting only eligible members, it would be tied: 1 for, 1 against, 1 abstaining.",
  ]

  tab.click(role(:tab, "Minutes"))
  expect tab.texts(css(".outcome")) == ["Carried: 3 for, 0 against", "Carried: 2 for, 0 against"]
  cells: List<Text> = [
    "", "18:04, item 4", "18:07, item 5",
    "Ann Ash", "For", "Against",
    "Bo Birch", "For", "Abstained",
    "Cy Cole", "Stood aside", "For",
    "Di Dale", "Did not vote", "Did not vote",
    "Ed Elm", "Absent", "For (not entitled)",
  ]
  expect tab.texts(css(".on-screen :is(th, td)")) == cells

  tab.click("Download as CSV")
  file = tab.downloads()[0]
  rows = csv.rows(file.text().trim_prefix("\u{feff}"), ',')
  expect file.name == "Untitled meeting voting record.csv"
  expect rows.size == 6 and rows.flatten() == cells
}

test "a recorded vote's column names items taken together as they were first given" {
  tab = open_with_lines(
    sitting(
      [
        "18:00 Items 5 and 6 / 18:01 Dale leaves / 18:02 Ash moves: Approve both.",
        "{each("", "18:03 Items 6 and 5 / ")}18:05 Recorded vote: for Ash, Dale; against Birch",
      ].join(" / ")
    )
  )
  expect checks_listed(tab) == [
    "Di Dale voted, but was not in the room. Counting only eligible members, it would be tied: 1 for, 1 against.",
  ]
  tab.click(role(:tab, "Minutes"))
  expect tab.texts(css(".on-screen thead th")) == ["", "18:05, items 5 and 6"]
  tab.click("Download as CSV")
  expect csv.rows(tab.downloads()[0].text().trim_prefix("\u{feff}"), ',')[0]
    == ["", "18:05, items 5 and 6"]
}

test "there's a voting record only if a vote was recorded" {
  (vote, is_recorded) = each(("Vote: 1 for", false), ("Recorded vote: for Ash", true))
  tab = open_with_lines("18:05 {vote} / 18:10 Close", above: planning)
  tab.click(role(:tab, "Minutes"))
  expect tab.is_visible("Voting record") == is_recorded
}

test "a large voting record scrolls in its own box, where each column comes clear of the names" {
  set_time_limit(120s)
  tab = open_with_notes(large_council(12))
  tab.resize(each(1440, 320), 700)
  tab.click(role(:tab, "Minutes"))
  expect tab.count(css(".on-screen td")) == 60 * 13
  expect not tab.overflows_horizontally(css("html"))
    and not tab.overflows_horizontally(css(".minutes-screen"))

  box = css(".on-screen .data-table")
  tab.scroll_by(box, 0.0, 5000.0)
  last_row = ".on-screen tbody tr:last-child"
  for column in 2..=13 {
    (name, cell) = (css("{last_row} td:first-child"), css("{last_row} td:nth-child({column})"))
    names = tab.bounding_box(name)
    tab.scroll_by(box, tab.bounding_box(cell).x - names.x - names.width, 0.0)
    (pinned, shown) = (tab.bounding_box(name), tab.bounding_box(cell))
    expect is_inside(shown, tab.bounding_box(box)) and is_inside(pinned, tab.bounding_box(box))
    expect shown.x > pinned.x + pinned.width - 1.0
  }
}

test "on paper the voting record has every row and column, within the sheet" {
  set_time_limit(120s)
  vote_count = each(12, 13)
  tab = open_with_notes(large_council(vote_count))
  tab.click(role(:tab, "Minutes"))
  (headings, cells) = ("th:not(:first-child)", "td:not(:first-child)")
  on_screen = tab.texts(css(".on-screen {headings}"))
  cells_on_screen = tab.texts(css(".on-screen {cells}"))
  expect on_screen.size == vote_count and not tab.is_visible(css(".on-paper"))

  // This is the width of A4 between its margins.
  tab.resize(718, 1000)
  tab.set_printing(true)
  expect not tab.is_visible(css(".on-screen")) and not tab.is_visible("Download as CSV")
  expect tab.texts(css(".on-paper {headings}")) == on_screen
  expect tab.texts(css(".on-paper {cells}")).sorted() == cells_on_screen.sorted()
  expect all_inside(tab, ".on-paper :is(th, td, .flag)", ".minutes")
  expect not tab.overflows_horizontally(css("html"))
}

test "the voting record and the seats follow the notes as another tab shortens and lengthens them" {
  set_time_limit(120s)
  editor = open_with_notes(large_council(7))
  reader = test_tabs.open_tab("/")
  shows_minutes = each(true, false)
  if shows_minutes { reader.click(role(:tab, "Minutes")) }

  editor.type(notes_field, "")
  editor.paste(notes_field, large_council(7))
  expect reader.count(css(if shows_minutes { ".on-screen tbody tr" } else { ".seat" })) == 60

  short = "Members: Ash\n18:00 Recorded vote: against Ash"
  store_notes(reader, short)
  if shows_minutes {
    expect reader.texts(css(".on-screen :is(th, td)"))
      == ["", "18:00, outside any item", "Ash", "Against (not entitled)"]
  } else {
    expect reader.name_of(css(".seat")) == "Ash: not present, voted against (not entitled)"
  }
}
