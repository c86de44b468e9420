// Measures the chamber's text against the boxes that it's in.
import test_tabs { BoundingBox, BrowserTab, css, role }
import ./app
import ./page_helpers { open_with_notes }

with test_tabs

const two_present = """
  Quorum: 3
  Members: Ann Ash (Chair), Bo Birch, Cy Cole, Di Dale
  Others: Ed Elm
  18:00 Present: Ash, Birch
  18:00 Item 1
  18:21 Ash moves: Paint it.
  18:25 Vote: 4 for
  18:30 Close
  """

const twelve_more = [
  "Flo Fir, Gus Gorse, Hal Hazel, Ida Ivy, Jo Juniper, Kay Kelp, Lou Larch, Max Maple, Ned Nettle",
  "Oz Oak, Pat Pine, Ray Rowan",
].join(", ")

fn open_timeline(notes: Str, window: (Int, Int)) -> BrowserTab {
  tab = open_with_notes(notes)
  tab.resize(window.0, window.1)
  tab.click(role(:tab, "Timeline"))
  tab
}

// Lines are fractions of a pixel high, which the browser rounds.
fn is_inside(inner: BoundingBox, outer: BoundingBox) -> Bool {
  inner.x > outer.x - 0.5
    and inner.y > outer.y - 0.5
    and inner.x + inner.width < outer.x + outer.width + 0.5
    and inner.y + inner.height < outer.y + outer.height + 0.5
}

fn all_inside(tab: BrowserTab, inner: Str, outer: Str) -> Bool {
  tab.bounding_boxes(css(inner)).all(box => is_inside(box, tab.bounding_box(css(outer))))
}

test "a vote that's flagged for both reasons shows both whole" {
  tab = open_timeline(two_present, each((1440, 900), (390, 844)))
  expect tab.texts(css(".chamber .flag")) == [
    "4 ballots from 2 eligible members present. Taken without a quorum, with 2 eligible members present.",
  ]
  expect all_inside(tab, ".chamber .flag", ".latest-note")
}

test "a long list of those not present keeps to its place, and the rest can be reached" {
  tab = open_timeline("{two_present}\nMembers: {twelve_more}", each((1440, 900), (390, 844)))
  expect all_inside(tab, ".exceptions dd", ".exceptions")
  expect tab.count(css(".chamber .more")) == 1
  tab.click("More of those not present")
  expect tab.texts(css(".whole-text")) == ["Cy Cole, Di Dale, {twelve_more}"]
}
