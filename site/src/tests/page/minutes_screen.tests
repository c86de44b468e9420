import test_tabs { css, open_tab, role }
import ../../app
import ../helpers { planning, sitting }
import ./page_helpers { checks_listed, choose_from_menu, open_with_lines, open_with_notes }

with test_tabs

test "the minutes have each item's paragraph and decisions, on the sheet and in the copy" {
  tab = open_tab("/")
  choose_from_menu(tab, "Allotments committee, 40 minutes")
  tab.click(role(:tab, "Minutes"))
  trough = [
    "Item 1 (The water trough) was considered from 10:00 to 10:11, from 10:24 to 10:27 and from",
    "10:37 to 10:40, for 17 minutes in all. Present throughout: Ada Finch, Bill Okoro and Cora Voss.",
    "Present for part: Dan Mehta (until 10:27) and Elsie Tran (from 10:08). Between 4 and 5 members",
    "were eligible to vote, and the quorum of 3 was met throughout.",
  ].join(" ")
  bees = [
    "Item 2 (Bees on plot 14) was considered from 10:11 to 10:24, for 13 minutes. Present throughout:",
    "Ada Finch, Bill Okoro, Dan Mehta and Elsie Tran. Cora Voss stood aside (plot 14 is hers),",
    "remained in the room, and was not counted toward the quorum. 4 members were eligible to vote,",
    "and the quorum of 3 was met throughout. The vote at 10:23 is flagged. 5 ballots from 4 eligible",
    "members present.",
  ].join(" ")
  expect tab.texts(css(".paragraph")) == [trough, bees]
  expect tab.texts(css(".speaking tbody td"))[..6]
    == ["Hugh Platt", "1", "7", "Bill Okoro", "2", "6"]

  tab.click("Copy the minutes")
  tab.click("Download")
  expect tab.downloads()[0].text() == tab.copied()
  expect tab.copied() == """
    Mill Lane Allotments Committee
    Saturday 6 March 2027

    Item 1: The water trough

    {trough}

    Motion by Bill Okoro, seconded by Cora Voss: That we buy a new trough.
    Carried: 4 for, 0 against.

        Amendment by Dan Mehta: Replace “a new” with “a second-hand”.
        Carried: 3 for, 2 against.

    Item 2: Bees on plot 14

    {bees}

    Motion by Elsie Tran, seconded by Bill Okoro: That two hives be allowed on plot 14.
    Carried: 4 for, 1 against. Flagged. 5 ballots from 4 eligible members present.

    """
}

test "the copy and the download have an amendment to an amendment where the sheet does" {
  tab = open_with_notes("""
    Quorum: 3
    Members: Ann Ash (Chair), Bo Birch, Cy Cole, Di Dale
    18:00 Present: all
    18:00 Item 1
    18:01 Ash moves: Paint it.
    18:02 Birch amends: Add green.
    18:03 Dale moves: Exclude the public.
    18:04 Withdrawn
    18:05 Cole amends: Add dark.
    18:06 Vote: 4 for
    18:07 Vote: 1 for, 3 against
    18:08 Vote: 3 for, 1 against
    18:30 Close
    """)
  tab.click(role(:tab, "Minutes"))
  expect tab.texts(css(".wording"))
    == ["Paint it.", "Add green.", "Add dark.", "Exclude the public."]

  tab.click("Copy the minutes")
  tab.click("Download")
  expect tab.downloads()[0].text() == tab.copied()
  expect (tab.copied() else "").cut_text("met throughout.\n\n").1 == """
    Motion by Ann Ash: Paint it.
    Carried: 3 for, 1 against.

        Amendment by Bo Birch: Add green.
        Lost: 1 for, 3 against.

            Amendment by Cy Cole: Add dark.
            Carried: 4 for, 0 against.

    Motion by Di Dale: Exclude the public.
    Withdrawn.

    """
}

test "the agenda's tree, the sheet and the download nest amendments alike" {
  lines = [
    "18:00 Item 1 / 18:01 Ash moves: Paint it. / 18:02 Dale moves: Adjourn.",
    "18:03 Cole amends: Add briefly. / 18:04 Vote: 4 for / 18:05 Vote: 1 for, 3 against",
    "18:06 Birch amends: Add green. / 18:07 Vote: 2 for, 2 against / 18:08 Vote: 5 for",
    "18:09 Birch amends: Add oak. / 18:10 Withdrawn",
  ].join(" / ")
  tab = open_with_lines(sitting(lines))
  expect checks_listed(tab)
    == ["5 ballots from 4 eligible members present.", "There’s no motion for this to amend."]

  tab.click(role(:tab, "Timeline"))
  tab.press_in(css("[role=tree]"), "right")
  expect tab.texts(role(:treeitem))[1..] == [
    "Motion: Paint it. Flagged",
    "Amendment: Add green. Tied",
    "Motion: Adjourn. Lost",
    "Amendment: Add briefly. Carried",
    "Amendment: Add oak. Withdrawn",
  ]
  expect tab.texts(css("[role=treeitem][aria-level='3']"))
    == ["Amendment: Add green. Tied", "Amendment: Add briefly. Carried"]

  tab.click(role(:tab, "Minutes"))
  expect tab.texts(css(".wording"))
    == ["Paint it.", "Add green.", "Adjourn.", "Add briefly.", "Add oak."]
  expect tab.texts(css(".proposals .proposals .wording")) == ["Add green.", "Add briefly."]

  tab.click("Download")
  expect tab.downloads()[0].text().lines().filter(line => line.contains(" by ")) == [
    "Motion by Ann Ash: Paint it.",
    "    Amendment by Bo Birch: Add green.",
    "Motion by Di Dale: Adjourn.",
    "    Amendment by Cy Cole: Add briefly.",
    "Amendment by Bo Birch: Add oak.",
  ]
}

test "a vote outside any item is flagged in the minutes, and a bad line is warned of" {
  tab = open_with_notes(
    "Members: Ash\n10:00 Ash arrives\n10:01 Vote: 2-0\n10:02 Item 1\n10:03 Ash levaes"
  )
  warning = "1 line of the notes needs checking, so this may be wrong."
  tab.click(role(:tab, "Minutes"))
  flag =
    "The vote at 10:01, outside any item, is flagged. 2 ballots from 1 eligible member present."
  expect tab.is_visible(flag) and tab.has_text(css(".alert"), warning)
  tab.click("Copy the minutes")
  expect (tab.copied() else "").contains(flag)
  tab.click(role(:tab, "Timeline"))
  tab.click("Item 1")
  expect tab.has_text(css(".item-panel .alert"), warning)
}

test "what was decided outside any item comes last on the sheet, and only if anything was" {
  tab = open_with_notes(
    [
      "Members: Ash, Birch\n10:00 Present: all\n10:01 Birch moves: That Ash take the chair.",
      "10:02 Ash amends: Add “today”.\n10:03 Vote: 3 for\n10:04 Vote: 2 for\n10:05 Item 1",
      "10:06 Ash moves: Paint it.\n10:07 Close\n10:08 Vote: agreed",
    ].join("\n")
  )
  tab.click(role(:tab, "Minutes"))
  expect tab.texts(css(".minutes h3")) == ["Item 1", "Outside any item"]
  expect tab.texts(css(".minutes section:last-child p")) == [
    "Motion by Birch",
    "That Ash take the chair.",
    "Carried: 2 for, 0 against",
    "Amendment by Ash",
    "Add “today”.",
    "Carried: 3 for, 0 against",
    "Flagged. 3 ballots from 2 eligible members present.",
    "Vote at 10:08, with no motion. Carried without a count.",
    "The vote at 10:03, outside any item, is flagged. 3 ballots from 2 eligible members present.",
  ]

  choose_from_menu(tab, "Allotments committee, 40 minutes")
  tab.click(role(:tab, "Minutes"))
  expect tab.texts(css(".minutes h3")) == ["Item 1: The water trough", "Item 2: Bees on plot 14"]
}

test "a vote that had no motion is still among the decisions" {
  tab = open_tab("/")
  vote = "Vote at 18:07, with no motion. Carried without a count."
  tab.click("Item 1: Minutes and interests")
  expect tab.texts(css(".other-vote")) == [vote]
  tab.click(role(:tab, "Minutes"))
  tab.click("Copy the minutes")
  expect tab.texts(css(".other-vote")) == [vote] and (tab.copied() else "").contains(vote)
}

test "a recorded vote's flag is wherever any vote's flag goes, and the names follow the result" {
  vote =
    "18:02 Item 4a / 18:03 Ash moves: Paint it. / 18:05 Recorded vote: for Ash, Cole; against Birch"
  lines = each("18:01 Cole stands aside / {vote}", "{vote} / 18:06 Cole stands aside")
  tab = open_with_lines("{lines} / 18:10 Close", above: planning)
  flag = "Cy Cole voted, but had stood aside. Counting only eligible members, it would be tied: 1 for, 1 against."
  decision = [
    "Motion by Ann Ash",
    "Paint it.",
    "Carried: 2 for, 1 against",
    "For: Ann Ash and Cy Cole. Against: Bo Birch. Did not vote: Di Dale and Ed Elm.",
    "Flagged. {flag}",
  ]
  expect checks_listed(tab) == [flag]

  tab.click(role(:tab, "Timeline"))
  expect tab.is_visible("Flagged vote at 18:05") and tab.texts(css(".chamber .flag")) == [flag]
  tab.click("Item 4a")
  expect tab.texts(css(".paragraph"))[0].ends_with(flag)
  expect tab.texts(css(".proposals p")) == decision

  tab.click(role(:tab, "Minutes"))
  expect tab.texts(css(".proposals p")) == decision
}

test "a recorded vote with no motion has its names on the sheet" {
  lines = "18:01 Cole stands aside / 18:02 Item ends / 18:05 Recorded vote: for Ash, Birch, Cole"
  tab = open_with_lines("{lines} / 18:10 Close", above: planning)
  tab.click(role(:tab, "Minutes"))
  expect tab.texts(css(".minutes .tone-0 :is(h3, p)")) == [
    "Outside any item",
    "Vote at 18:05, with no motion. Carried: 3 for, 0 against.",
    "For: Ann Ash, Bo Birch and Cy Cole. Did not vote: Di Dale and Ed Elm.",
  ]
}

test "on paper the minutes run on past one screen, without the page's controls" {
  tab = open_tab("/")
  tab.click(role(:tab, "Minutes"))
  expect tab.is_visible("Print")
  tab.set_printing(true)
  expect not tab.is_visible("Print") and not tab.is_visible("Meetings")
  expect tab.bounding_box(css(".app")).height >= tab.bounding_box(css(".minutes")).height > 1000.0
}
