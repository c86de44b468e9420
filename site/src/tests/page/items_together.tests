// Reads back what the page shows of items that are taken together.
import csv
import test_tabs { BrowserTab, css, role }
import ../../app
import ./page_helpers { all_inside, checks_listed, open_with_lines, spans_drawn }
import ../helpers { sitting }

with test_tabs

test "they have one bar, one place on the agenda and one section of the minutes" {
  tab = open_with_lines(
    sitting(
      "18:00 Items 5 and 6: The mill / 18:02 Ash moves: Approve both. / 18:05 Vote: 3 for, 1 against"
    )
  )
  heading = "Items 5 and 6: The mill"
  paragraph = "Items 5 and 6 (The mill) were considered together from 18:00 to 18:30, for 30 minutes. Present throughout: Ann Ash, Bo Birch, Cy Cole and Di Dale. 4 members were eligible to vote, and the quorum of 3 was met throughout."
  expect tab.is_visible("Nothing to check.") and tab.is_visible("4 members, 2 items, 5 timed notes")

  tab.click(role(:tab, "Timeline"))
  expect spans_drawn(tab, ".sitting") == ["18:00-18:30"]
  expect tab.texts(css(".sitting-label > *")) == ["Items 5 and 6", "The mill"]
  expect tab.texts(role(:treeitem)) == ["{heading} 30 min"]
  tab.click(css(".sitting-label"))
  expect tab.texts(css(".item-panel h2, .chamber > header > span")) == [heading, heading]
  expect tab.texts(css(".paragraph")) == [paragraph]
  expect tab.texts(css(".speaking tbody td")) == ["Ann Ash", "1", "3"]

  tab.click(role(:tab, "Minutes"))
  expect tab.texts(css(".minutes :is(h3, .paragraph, .outcome)"))
    == [heading, paragraph, "Carried: 3 for, 1 against"]
}

test "each entry that shares a number is selected by itself, with its own speeches and motions" {
  tab = open_with_lines(
    sitting(
      [
        "18:00 Item 5: The wheel / 18:01 Cole: It leaks. / 18:04 Items 5 and 6 / 18:05 Ash moves: Both.",
        "18:10 Items 5, 6 and 7a / 18:18 Item 5 resumed",
      ].join(" / ")
    )
  )
  tab.click(role(:tab, "Timeline"))
  expect tab.texts(role(:treeitem))
    == ["5. The wheel 16 min", "Items 5 and 6 6 min", "Items 5, 6 and 7a 8 min"]
  tab.click(css("[role=treeitem]", showing: "Items 5 and 6"))
  shown = css(".item-panel :is(h2, td, .wording)")
  expect tab.texts(shown) == ["Items 5 and 6", "Ann Ash", "1", "5", "Both."]
  expect spans_drawn(tab, ".selected-band") == ["18:04-18:10"]
  tab.click("Previous item")
  expect tab.texts(shown) == ["Item 5: The wheel", "Cy Cole", "1", "3"]
}

test "a recorded vote's column names them as they were first given" {
  tab = open_with_lines(
    sitting(
      [
        "18:00 Items 5 and 6 / 18:01 Dale leaves / 18:02 Ash moves: Approve both.",
        "{each("", "18:03 Items 6 and 5 / ")}18:05 Recorded vote: for Ash, Dale; against Birch",
      ].join(" / ")
    )
  )
  expect checks_listed(tab) == [
    "Di Dale voted, but was not in the room. Counting only eligible members, it would be tied: 1 for, 1 against.",
  ]
  tab.click(role(:tab, "Minutes"))
  expect tab.texts(css(".on-screen thead th")) == ["", "18:05, items 5 and 6"]
  tab.click("Download as CSV")
  expect csv.rows(tab.downloads()[0].text().trim_prefix("\u{feff}"), ',')[0]
    == ["", "18:05, items 5 and 6"]
}

test "a long list of numbers keeps to one line of its bar" {
  tab = open_with_lines(sitting("18:00 Items 10, 11, 12, 13, 14 and 15: Grants / 18:08 Item ends"))
  tab.resize(each(320, 1300), 800)
  tab.click(role(:tab, "Timeline"))
  expect tab.count(css(".sitting-label > *")) == 2
  expect all_inside(tab, ".sitting-label > *", ".sitting")
}
