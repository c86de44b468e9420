// The table of speaking times, for a selected item and on the Minutes screen.
import test_tabs { BrowserTab, css, open_tab, role }
import ../../app
import ./page_helpers { all_inside, open_with_lines }

with test_tabs

test "a speaker's bar is in proportion to their minutes" {
  tab = open_tab("/")
  tab.click("Item 4: Harbour dues")
  widths = tab.bounding_boxes(css(".share i")).map(box => box.width)
  for index, minutes in [11.0, 8.0, 6.0, 4.0, 3.0] {
    expect (widths[index] - widths[0] * minutes / 11.0).abs() < 1.0
  }
}

// The first leaves the table less room than it can have anywhere else, even in a panel that's at
// its narrowest and has two scroll bars. A test's scroll bars take up no room, so a window 305 wide
// stands for one of 320 that has them.
const window_widths = [
  290, 305, 320, 360, 390, 399, 400, 600, 845, 859, 860, 900, 1024, 1280, 1440, 1920,
]

// No name, figure or heading is cut off, and nothing has to be scrolled sideways.
fn expect_whole_table(tab: BrowserTab) {
  expect all_inside(tab, ".speaking :is(th, td, span, .share, .share-figure)", ".speaking")
  expect not tab.overflows_horizontally(css(".speaking :is(td, th span, .data-table)"))
  expect not tab.overflows_horizontally(css("html, .details, .minutes-screen"))
}

test "the council's speaking times are whole: item 3's at any width, and the totals on a phone" {
  set_time_limit(120s)
  tab = open_tab("/")
  tab.click("Item 3: Sale of the Ropewalk car park, part 2")
  for width in window_widths {
    tab.resize(width, 900)
    expect tab.texts(css(".share-figure"))
      == ["20", "20", "15", "13", "13", "8", "4", "4", "4", "2", "1"]
    expect_whole_table(tab)
  }

  for width in [320, 390, 400] {
    tab.resize(width, 700)
    tab.click(role(:tab, "Minutes"))
    expect tab.texts(css(".speaking tbody td"))[..3] == ["Priya Nair", "7", "46"]
    expect_whole_table(tab)
    tab.click(role(:tab, "Timeline"))
  }
}

test "long names and large figures are whole at any width, on both screens" {
  set_time_limit(120s)
  (long, unbroken) = ("Alexandra Featherstonehaugh-Cholmondeley", "W".repeat(40))
  speeches = "05:50 Bo speaks / 05:50 Bo finishes / ".repeat(100)
  (rest, cells) = each(
    ("12:00 Close", "{long} | 1 | 120"),
    (
      "05:40 {unbroken} speaks / {speeches}05:50 Close",
      "{long} | 1 | 1180 | {unbroken} | 1 | 10 | Bo | 100 | <1",
    ),
  )
  lines = "10:00 Item 1 / 10:00 Alexandra speaks / {rest}"
  tab = open_with_lines(lines, above: "Members: {long}, {unbroken}, Bo")
  tab.resize(320, 700)
  screen = each("Timeline", "Minutes")
  tab.click(role(:tab, screen))
  if screen == "Timeline" { tab.click("Item 1") }
  expect_whole_table(tab)

  for width in window_widths {
    tab.resize(width, 900)
    if screen == "Timeline" and width >= 1024 {
      tab.press_in(css("[role=separator]"), "end")
      expect tab.bounding_box(css(".side-panel")).width < 361.0
    }

    expect tab.texts(css(".speaking tbody td")).join(" | ") == cells
    expect_whole_table(tab)
  }
}
