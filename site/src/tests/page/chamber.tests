// Which moment the chamber shows, and its seats and text against the boxes that they're in.
import test_tabs { BoundingBox, BrowserTab, css, open_tab, role }
import ../../app
import ./page_helpers {
  Chamber, all_inside, chamber, choose_from_menu, councillor, is_inside, large_council,
  open_with_notes, times_drawn,
}

with test_tabs

test "the chamber opens on the first flagged vote, and follows the pointer only while it's there" {
  tab = open_tab("/")
  expect chamber(tab)
    is Chamber { time: "21:12", eligible: "10", aside: "Gwen Hale", absent: "Len Dunmore", .. }
  expect tab.count(css(".exceptions .more")) == 0
  expect tab.texts(css(".latest-note .flag")) == ["11 ballots from 10 eligible members present."]
  expect tab.count(css("[data-seat=eligible]")) == 10
  expect tab.name_of(css("[data-seat=aside_in_room]")) == "Gwen Hale: stood aside, in the room"

  tab.hover(css("[aria-label='Maud Whitlock'] .speech.tone-6"))
  expect chamber(tab) is Chamber {
    eligible: "7",
    aside: "Tom Reyes, Kit Yardley",
    absent: "Owen Pryce, Jonah Castell, Len Dunmore",
    ..,
  }

  expect tab.count(css(".exceptions .more")) == 0
  expect tab.texts(css(".verdict")) == ["short of 8"]
  expect tab.name_of(css(".has-floor")) == "Maud Whitlock: eligible"
  tab.hover(css("h1"))
  expect chamber(tab).time == "21:12"
}

test "any part of a vote's mark pins that vote, and the buttons step on a line at a time" {
  tab = open_tab("/")
  tab.point_at("Vote at 21:49", 15.0, 8.0)
  expect chamber(tab).time == "21:49"
  tab.pointer_down()
  tab.pointer_up()
  tab.hover(css("h1"))
  expect times_drawn(tab, ".cursor-line") == ["21:49"]
  tab.click("Next note")
  tab.click("Next note")
  expect tab.texts(css(".latest-note"))
    == ["21:52 Reyes and Yardley stand aside: trustees of the club"]
  expect chamber(tab).eligible == "8"
}

test "selecting an item from the agenda takes the chamber to its start" {
  tab = open_tab("/")
  tab.click(css("[role=treeitem]", showing: "Harbour dues"))
  expect chamber(tab)
    is Chamber { time: "19:33", eligible: "11", aside: "Nobody", absent: "Len Dunmore", .. }
  expect tab.count(css(".exceptions .more")) == 0
}

test "a meeting that's opened again starts from its first flagged vote" {
  tab = open_tab("/")
  tab.click("Vote at 19:24")
  choose_from_menu(tab, "Allotments committee, 40 minutes")
  choose_from_menu(tab, "Town council, six hours")
  expect tab.texts(css(".chamber > header time")) == ["21:12"]
}

const two_present = """
  Quorum: 3
  Members: Ann Ash (Chair), Bo Birch, Cy Cole, Di Dale
  Others: Ed Elm
  18:00 Present: Ash, Birch
  18:00 Item 1
  18:21 Ash moves: Paint it.
  18:25 Vote: 4 for
  18:30 Close
  """

const twelve_more = [
  "Flo Fir, Gus Gorse, Hal Hazel, Ida Ivy, Jo Juniper, Kay Kelp, Lou Larch, Max Maple, Ned Nettle",
  "Oz Oak, Pat Pine, Ray Rowan",
].join(", ")

fn open_timeline(notes: Str, window: (Int, Int)) -> BrowserTab {
  tab = open_with_notes(notes)
  tab.resize(window.0, window.1)
  tab.click(role(:tab, "Timeline"))
  tab
}

test "a vote that's flagged for both reasons shows both whole" {
  tab = open_timeline(two_present, each((1440, 900), (390, 844)))
  expect tab.texts(css(".chamber .flag")) == [
    "4 ballots from 2 eligible members present. Taken without a quorum, with 2 eligible members present.",
  ]
  expect all_inside(tab, ".chamber .flag", ".latest-note")
}

test "a long list of those not present keeps to its place, and the rest can be reached" {
  tab = open_timeline("{two_present}\nMembers: {twelve_more}", each((1440, 900), (390, 844)))
  expect all_inside(tab, ".exceptions dd", ".exceptions")
  expect tab.count(css(".chamber .more")) == 1
  tab.click("More of those not present")
  expect tab.texts(css(".whole-text")) == ["Cy Cole, Di Dale, {twelve_more}"]
  tab.point_at(css(".floating-backdrop"), 2.0, 2.0)
  tab.pointer_down()
  tab.pointer_up()
  expect tab.count(css(".whole-text")) == 0
}

// Its lines lengthen the lists, the note and the flag in turn, from nothing to far too long.
fn crowded(member_count: Int) -> Text {
  names = List.filled_by(member_count, number => "Member Featherstonehaugh{number}")
  speech = "It needs two coats, and the weather is against us. ".repeat(member_count)
  """
    Quorum: 9999
    Members: Ash, {names.join(", ")}
    18:00 Item 1
    18:01 Present: Ash
    18:02 Ash moves: {speech}
    18:03 Vote: 1 for
    18:04 Present: all
    18:05 Vote: 1000000 for, 1000000 against, 1000000 abstaining, casting vote for
    18:06 Item 2
    18:07 {names[..member_count / 2].join(", ")} stand aside: {"x".repeat(300)}
    18:08 Present: Ash
    18:09 Vote: 2 for
    """
}

// A text shows whole, or else ends on a whole line that has a button for the rest.
fn expect_whole_lines(tab: BrowserTab, place: Str, holder: Str, line_height: F64) {
  shown = tab.bounding_box(css("{place} .abridged"))
  lines = shown.height / line_height
  expect lines > 0.95 and (lines - lines.round()).abs() < 0.05
  expect is_inside(shown, tab.bounding_box(css(holder)))

  is_whole = is_inside(tab.bounding_box(css("{place} .abridged-text")), shown)
  expect tab.count(css("{place} .more")) == if is_whole { 0 } else { 1 }
  expect is_whole or is_inside(tab.bounding_box(css("{place} .more")), shown)
  expect not tab.overflows_horizontally(css("{place} .abridged"))
}

fn expect_whole_flag(tab: BrowserTab) {
  flag = tab.bounding_box(css(".chamber .flag"))
  for holder in [".latest-note", ".chamber", ".side-panel"] {
    expect is_inside(flag, tab.bounding_box(css(holder)))
  }

  others = tab.bounding_boxes(css(".chamber .abridged, .whole-text, .side-panel > [role=tablist]"))
  expect not others.any(
    other => other.y + 0.5 < flag.y + flag.height and flag.y + 0.5 < other.y + other.height
  )
}

test "at any width and moment, the chamber keeps its height, its flag and its lines whole" {
  set_time_limit(120s)
  tab = open_timeline(crowded(each(2, 120)), each((1440, 900), (860, 600), (320, 568)))
  expect_whole_flag(tab)
  for _ in 0..3 { tab.click("Previous note") }
  height = tab.bounding_box(css(".chamber")).height
  for minute in 0..10 {
    expect tab.texts(css(".chamber > header time")) == ["18:0{minute}"]
    expect (tab.bounding_box(css(".chamber")).height - height).abs() < 0.5
    if minute is 3 | 5 | 9 { expect_whole_flag(tab) }
    expect_whole_lines(tab, ".exceptions dd:first-of-type", ".exceptions", 12.8 * 1.3)
    expect_whole_lines(tab, ".exceptions dd:last-of-type", ".exceptions", 12.8 * 1.3)
    expect_whole_lines(tab, ".latest-note", ".latest-note", 12.8 * 1.4)
    if minute < 9 { tab.click("Next note") }
  }
}

test "the rest of each text opens inside the window, clear of the flag, and closes again" {
  (width, height) = each((1440, 900), (390, 844))
  vote = "Vote: 1000000 for, 1000000 against, 1000000 abstaining, casting vote for"
  tab = open_timeline("{crowded(120)}\n18:10 {vote}", (width, height))
  for _ in 0..3 { tab.press("f") }
  for (label, ending) in [
    ("More of those who stood aside", "Featherstonehaugh59"),
    ("More of those not present", "Featherstonehaugh119"),
    ("More of this note", "18:10 {vote}"),
  ] {
    tab.click(label)
    expect tab.texts(css(".whole-text"))[0].ends_with(ending)
    window = BoundingBox { x: 0.0, y: 0.0, width: F64(width), height: F64(height) }
    expect is_inside(tab.bounding_box(css(".whole-text")), window)
    expect_whole_flag(tab)
    tab.press_in(css(".whole-text"), "escape")
    expect tab.count(css(".whole-text")) == 0 and tab.is_focused(label)
  }
}

test "at a recorded vote each seat shows its ballot, and is square if it wasn't entitled" {
  tab = open_timeline(
    """
      Members: Ann Ash, Bo Birch, Cy Cole, Di Dale, Ed Elm, Flo Fir
      18:00 Present: all except Elm and Fir
      18:00 Item 1
      18:01 Cole stands aside
      18:05 Recorded vote: for Ash, Cole; against Birch; abstaining Elm
      18:06 Vote: 3 for
      """,
    (1440, 900),
  )
  seats = List.filled_by(6, member => ".seat:nth-of-type({member + 1})")
  expect seats.map(seat => tab.name_of(css(seat))) == [
    "Ann Ash: eligible, voted for",
    "Bo Birch: eligible, voted against",
    "Cy Cole: stood aside, in the room, voted for (not entitled)",
    "Di Dale: eligible, did not vote",
    "Ed Elm: not present, abstained (not entitled)",
    "Flo Fir: not present",
  ]
  expect tab.texts(css(".seat:has(rect) text")) == ["CC", "EE"]
  expect tab.texts(css(".seat:has(.ballot-mark) text")) == ["AA", "BB", "CC", "EE"]
  marks = key_marks(tab)
  expect Set.of(marks).size == 3
  expect [0, 1, 2, 4].map(member => mark_in(tab, seats[member]))
    == [marks[0], marks[1], marks[0], marks[2]]
  expect tab.is_visible("Not entitled")

  height = tab.bounding_box(css(".chamber")).height
  tab.click("Next note")
  expect tab.count(css(".seat :is(.ballot-mark, rect)")) == 0 and not tab.is_visible("Not entitled")
  expect tab.name_of(css(seats[3])) == "Di Dale: eligible"
  expect tab.bounding_box(css(".chamber")).height == height
}

fn mark_in(tab: BrowserTab, holder: Str) -> Text? {
  tab.attribute(css("{holder} .ballot-mark"), "d")
}

// What the key draws for a vote for, a vote against and an abstention.
fn key_marks(tab: BrowserTab) -> List<Text?> {
  expect tab.texts(css(".ballot-key li"))[..3] == ["For", "Against", "Abstaining"]
  [1, 2, 3].map(place => mark_in(tab, ".ballot-key li:nth-child({place})"))
}

test "among sixty members, a flag that names ten is whole and each ballot can be told" {
  set_time_limit(120s)
  (width, height) = each((1440, 900), (320, 568))
  tab = open_timeline(large_council(12), (width, height))
  gone = List.filled_by(10, number => "{councillor(number)} voted, but was not in the room.")
  expect tab.texts(css(".chamber .flag")) == [
    "{gone.join(" ")} Counting only eligible members, it would be tied: 12 for, 12 against, 13 abstaining.",
  ]
  expect_whole_flag(tab)
  expect not tab.overflows_horizontally(css("html"))
  expect_whole_lines(tab, ".exceptions dd:last-of-type", ".exceptions", 12.8 * 1.3)

  shapes = tab.bounding_boxes(css(".seat :is(circle, rect)"))
  expect shapes.size == 60 and shapes.all(shape => shape.width >= 13.0)
  expect all_inside(tab, ".seat", ".chamber") and tab.count(css(".seat rect")) == 10
  marks = key_marks(tab)
  for number in 0..60 {
    turn = number % (if number < 10 { 3 } else { 4 })
    seat = ".seat:nth-of-type({number + 1})"
    expect if turn == 3 {
      tab.count(css("{seat} .ballot-mark")) == 0
    } else {
      mark_in(tab, seat) == marks[turn]
    }
  }

  at_vote = tab.bounding_box(css(".chamber"))
  tab.click("Previous note")
  expect (tab.bounding_box(css(".chamber")).height - at_vote.height).abs() < 0.5
}

test "a flag that names the whole council can be scrolled through, and so can the details below" {
  tab = open_timeline(large_council(1).replace("18:00 Present: all", ""), (1440, 900))
  expect all_inside(tab, ".chamber .flag", ".chamber")
  tab.scroll_by(css(".seats"), 0.0, 5000.0)
  flag = tab.bounding_box(css(".chamber .flag"))
  expect flag.height > 700.0 and 0.0 < flag.y + flag.height < 900.0
  expect all_inside(tab, ".details", ".side-panel")

  tab.click("Previous note")
  expect all_inside(tab, ".chamber, .details", ".side-panel")
}
