import test_tabs { css, open_tab, wait }
import ./tests/page/page_helpers { chamber, checks_listed, in_view, open_with_notes, spans_drawn }

with test_tabs

test "the page opens on the invented council, with a bar for each sitting" {
  tab = open_tab("/")
  expect tab.texts(css("h1")) == ["Saltmarsh Town Council"]
  expect tab.count(css(".sitting")) == 12
  expect spans_drawn(tab, ".sitting")[2..6]
    == ["18:25-19:33", "20:24-20:55", "21:03-21:15", "19:33-20:09"]
  expect spans_drawn(tab, ".recess") == ["20:09-20:24", "20:55-21:03", "22:16-22:25"]
}

test "the example in README.md gives the minutes that it shows" {
  tab = open_with_notes("""
    Quorum: 2
    Members: Ann Ash (Chair), Bo Birch, Cy Cole
    18:00 Present: all
    18:00 Item 1: The kiosk
    18:01 Cole stands aside: he owns it
    18:02 Ash moves: That we paint it.
    18:05 Birch amends: Add "green".
    18:07 Vote: 2 for, 0 against
    18:08 Vote: 3 for
    18:10 Close
    """)
  expect checks_listed(tab) == ["3 ballots from 2 eligible members present."]

  tab.click(test_tabs.role(:tab, "Minutes"))
  tab.click("Copy the minutes")
  paragraph = [
    "Item 1 (The kiosk) was considered from 18:00 to 18:10, for 10 minutes. Present throughout: Ann",
    "Ash and Bo Birch. Cy Cole stood aside (he owns it), remained in the room, and was not counted",
    "toward the quorum. 2 members were eligible to vote, and the quorum of 2 was met throughout. The",
    "vote at 18:08 is flagged. 3 ballots from 2 eligible members present.",
  ].join(" ")
  expect tab.copied() == """
    Item 1: The kiosk

    {paragraph}

    Motion by Ann Ash: That we paint it.
    Carried: 3 for, 0 against. Flagged. 3 ballots from 2 eligible members present.

        Amendment by Bo Birch: Add "green".
        Carried: 2 for, 0 against.

    """
}

test "the keys go round the flagged votes, and step through the items and the notes" {
  tab = open_tab("/")
  for expected in ["23:55", "21:12"] {
    tab.press("f")
    expect chamber(tab).time == expected
  }

  for key in ["k", "j", "k", "z", "n", "n", "p"] { tab.press(key) }
  wait(1s)
  expect tab.texts(css(".item-panel h2")) == ["Item 8: Gulls"] and in_view(tab) == "23:31 to 23:58"
  expect tab.texts(css(".note-column [aria-current=true]"))[0].starts_with("23:33 Yardley moves")
  tab.press_in(css(".lanes"), "0")
  expect in_view(tab) == "18:00 to 00:00"
  tab.press("?")
  expect tab.is_visible("Next flagged vote")
}

test "every screen fits a phone, where a tap on an item brings its details into sight" {
  tab = test_tabs.open_blank_tab()
  tab.add_touch_screen()
  tab.resize(360, 700)
  tab.visit("/")
  tab.tap("Item 3: Sale of the Ropewalk car park")
  wait(1s)
  expect 0.0 < tab.bounding_box(css(".item-panel h2")).y < 400.0
  for screen in ["Timeline", "Notes", "Minutes"] {
    tab.tap(test_tabs.role(:tab, screen))
    expect not tab.overflows_horizontally(css("html"))
  }
}

test "clicking and typing at random never breaks the page" {
  set_time_limit(120s)
  open_tab("/").run_random_steps(80)
}
