// Reads back what the page shows of recorded votes.
import test_tabs { BrowserTab, css, role }
import ./app
import ./page_helpers { checks_listed, open_with_notes }

with test_tabs

// The lines are separated by " / ".
fn open_planning(lines: Str) -> BrowserTab {
  open_with_notes("""
    Quorum: 3
    Members: Ann Ash (Chair), Bo Birch, Cy Cole, Di Dale, Ed Elm
    Others: Oz Oak (Clerk)
    18:00 Present: all
    18:00 Item 4: Planning
    {lines.replace(" / ", "\n")}
    18:10 Close
    """)
}

test "the flag is wherever a vote's flag goes, and the names follow the result" {
  vote =
    "18:02 Item 4a / 18:03 Ash moves: Paint it. / 18:05 Recorded vote: for Ash, Cole; against Birch"
  tab = open_planning(each("18:01 Cole stands aside / {vote}", "{vote} / 18:06 Cole stands aside"))
  flag = "Cy Cole voted, but had stood aside. Counting only eligible members, it would be tied: 1 for, 1 against."
  decision = [
    "Motion by Ann Ash",
    "Paint it.",
    "Carried: 2 for, 1 against",
    "For: Ann Ash and Cy Cole. Against: Bo Birch. Did not vote: Di Dale and Ed Elm.",
    "Flagged. {flag}",
  ]
  expect checks_listed(tab) == [flag]

  tab.click(role(:tab, "Timeline"))
  expect tab.is_visible("Flagged vote at 18:05") and tab.texts(css(".chamber .flag")) == [flag]
  tab.click("Item 4a")
  expect tab.texts(css(".paragraph"))[0].ends_with(flag)
  expect tab.texts(css(".proposals p")) == decision

  tab.click(role(:tab, "Minutes"))
  expect tab.texts(css(".proposals p")) == decision
}

test "a vote with no motion has its names on the sheet" {
  tab = open_planning(
    "18:01 Cole stands aside / 18:02 Item ends / 18:05 Recorded vote: for Ash, Birch, Cole"
  )
  tab.click(role(:tab, "Minutes"))
  expect tab.texts(css(".minutes .tone-0 :is(h3, p)")) == [
    "Outside any item",
    "Vote at 18:05, with no motion. Carried: 3 for, 0 against.",
    "For: Ann Ash, Bo Birch and Cy Cole. Did not vote: Di Dale and Ed Elm.",
  ]
}
