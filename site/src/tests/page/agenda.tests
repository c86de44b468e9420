// The agenda beside the timeline, and the panel of a selected item.
import test_tabs { css, open_tab, role, wait }
import ../../app
import ../helpers { sitting }
import ./page_helpers { in_view, open_with_lines, spans_drawn }

with test_tabs

test "the agenda gives each item's own time, and the meeting's totals" {
  tab = open_tab("/")
  expect tab.texts(css(".figures dd")) == ["6 h", "32 min", "67", "12"]
  expect tab.has_text(css("[role=treeitem]", showing: "Ropewalk"), "1 h 51 min")
  tab.click(css("[role=treeitem]", showing: "Harbour dues"))
  expect tab.texts(css(".item-panel h2")) == ["Item 4: Harbour dues"]
  expect tab.texts(css(".speaking tbody td")) == [
    "Sam Ashby", "2", "11", "Jonah Castell", "2", "8", "Owen Pryce", "1", "6", "Ivy Shaw", "1", "4",
    "Gwen Hale", "1", "3",
  ]
}

test "selecting any part of an item gives its time, its motions and a paragraph to copy" {
  tab = open_tab("/")
  tab.click("Item 3: Sale of the Ropewalk car park, part 2")
  expect tab.texts(css(".figures dd")) == ["1 h 51 min", "59 min", "22", "9–10"]
  expect spans_drawn(tab, ".selected-band") == ["18:25-19:33", "20:24-20:55", "21:03-21:15"]
  expect tab.texts(css(".proposals .proposals .proposals .outcome")) == ["Lost: 4 for, 6 against"]
  expect tab.texts(css(".proposals .flag"))
    == ["Flagged. 11 ballots from 10 eligible members present."]

  tab.click("Copy paragraph")
  expect tab.copied() == tab.texts(css(".paragraph"))[0]
  expect tab.copied()
    == [
      "Item 3 (Sale of the Ropewalk car park) was considered from 18:25 to 19:33, from 20:24 to 20:55",
      "and from 21:03 to 21:15, for 111 minutes in all. Present throughout: Amara Okafor, Tom Reyes,",
      "Ivy Shaw, Dev Banerjee, Fiona Lindqvist, Owen Pryce, Maud Whitlock, Jonah Castell and Kit",
      "Yardley. Present for part: Nadia Farouk (from 18:47). Apologies: Len Dunmore. Gwen",
      "Hale stood aside (her brother is bidding for the site), was in the room until 18:27 and from",
      "21:06, and was not counted toward the quorum. Between 9 and 10 members were eligible to vote,",
      "and the quorum of 8 was met throughout. The vote at 21:12 is flagged. 11 ballots from 10",
      "eligible members present.",
    ].join(" ")
}

test "the panel steps through the items, zooms to one and goes back to them all" {
  tab = open_tab("/")
  tab.click("Item 1: Minutes and interests")
  expect tab.is_disabled("Previous item")
  tab.click("Next item")
  tab.click("Zoom to item")
  wait(1s)
  expect in_view(tab) == "18:08 to 18:25"
  tab.click("All items")
  expect tab.count(css(".item-panel, .selected-band")) == 0
}

test "a drag that starts on an item doesn't select it, but the next press of a key does" {
  tab = open_tab("/")
  tab.point_at("Item 4: Harbour dues", 10.0, 10.0)
  tab.pointer_down()
  tab.point_at("Item 4: Harbour dues", 40.0, 10.0)
  tab.pointer_up()
  expect tab.count(css(".item-panel")) == 0
  tab.press_in("Item 4: Harbour dues", "enter")
  expect tab.count(css(".item-panel")) == 1
}

test "items taken together have one bar, one place on the agenda and one section of the minutes" {
  tab = open_with_lines(
    sitting(
      "18:00 Items 5 and 6: The mill / 18:02 Ash moves: Approve both. / 18:05 Vote: 3 for, 1 against"
    )
  )
  heading = "Items 5 and 6: The mill"
  paragraph = "Items 5 and 6 (The mill) were considered together from 18:00 to 18:30, for 30 minutes. Present throughout: Ann Ash, Bo Birch, Cy Cole and Di Dale. 4 members were eligible to vote, and the quorum of 3 was met throughout."
  expect tab.is_visible("Nothing to check.") and tab.is_visible("4 members, 2 items, 5 timed notes")

  tab.click(role(:tab, "Timeline"))
  expect spans_drawn(tab, ".sitting") == ["18:00-18:30"]
  expect tab.texts(css(".sitting-label > *")) == ["Items 5 and 6", "The mill"]
  expect tab.texts(role(:treeitem)) == ["{heading} 30 min"]
  tab.click(css(".sitting-label"))
  expect tab.texts(css(".item-panel h2, .chamber > header > span")) == [heading, heading]
  expect tab.texts(css(".paragraph")) == [paragraph]
  expect tab.texts(css(".speaking tbody td")) == ["Ann Ash", "1", "3"]

  tab.click(role(:tab, "Minutes"))
  expect tab.texts(css(".minutes :is(h3, .paragraph, .outcome)"))
    == [heading, paragraph, "Carried: 3 for, 1 against"]
}

test "each entry that shares a number is selected by itself, with its own speeches and motions" {
  tab = open_with_lines(
    sitting(
      [
        "18:00 Item 5: The wheel / 18:01 Cole: It leaks. / 18:04 Items 5 and 6 / 18:05 Ash moves: Both.",
        "18:10 Items 5, 6 and 7a / 18:18 Item 5 resumed",
      ].join(" / ")
    )
  )
  tab.click(role(:tab, "Timeline"))
  expect tab.texts(role(:treeitem))
    == ["5. The wheel 16 min", "Items 5 and 6 6 min", "Items 5, 6 and 7a 8 min"]
  tab.click(css("[role=treeitem]", showing: "Items 5 and 6"))
  shown = css(".item-panel :is(h2, td, .wording)")
  expect tab.texts(shown) == ["Items 5 and 6", "Ann Ash", "1", "5", "Both."]
  expect spans_drawn(tab, ".selected-band") == ["18:04-18:10"]
  tab.click("Previous item")
  expect tab.texts(shown) == ["Item 5: The wheel", "Cy Cole", "1", "3"]
}
