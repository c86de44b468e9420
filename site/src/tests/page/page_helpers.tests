// Opens the page, and reads back what it shows.
import json
import test_tabs { BoundingBox, BrowserTab, css }
import ../../rules/clock { read_time, time_text }
import ../helpers { four_members, notes_of }

// Reads the drawing back as times, by measuring it against the labels on its own axis.
fn time_at(tab: BrowserTab, x: F64) -> Text {
  labels = tab.texts(css(".axis .pin")).map(label => F64(read_time(label) else panic("not a time")))
  middles = tab.bounding_boxes(css(".axis .pin")).map(box => box.x + box.width / 2.0)
  minute = labels[0] + (x - middles[0]) * (labels[1] - labels[0]) / (middles[1] - middles[0])
  time_text(minute.round().to_int() else panic("not finite"))
}

// Gives each bar as "18:00-18:08".
pub fn spans_drawn(tab: BrowserTab, selector: Str) -> List<Text> {
  boxes = tab.bounding_boxes(css(selector))
  boxes.map(box => "{time_at(tab, box.x)}-{time_at(tab, box.x + box.width)}")
}

pub fn times_drawn(tab: BrowserTab, selector: Str) -> List<Text> {
  tab.bounding_boxes(css(selector)).map(box => time_at(tab, box.x + box.width / 2.0))
}

// Lines are fractions of a pixel high, which the browser rounds.
pub fn is_inside(inner: BoundingBox, outer: BoundingBox) -> Bool {
  inner.x > outer.x - 0.5
    and inner.y > outer.y - 0.5
    and inner.x + inner.width < outer.x + outer.width + 0.5
    and inner.y + inner.height < outer.y + outer.height + 0.5
}

pub fn all_inside(tab: BrowserTab, inner: Str, outer: Str) -> Bool {
  holder = tab.bounding_box(css(outer))
  tab.bounding_boxes(css(inner)).all(box => is_inside(box, holder))
}

pub fn in_view(tab: BrowserTab) -> Text { tab.texts(css(".in-view"))[0] }

pub const notes_field = "The meeting’s notes"

// Opens the page, and pastes some notes into it as the clerk's own.
pub fn open_with_notes(text: Str) -> BrowserTab {
  tab = test_tabs.open_tab("/")
  tab.click("Paste your notes")
  tab.paste(notes_field, text)
  tab
}

// The same, for lines that are separated by " / " and go below a heading.
pub fn open_with_lines(lines: Str, above: Str = four_members) -> BrowserTab {
  open_with_notes(notes_of(lines, above: above))
}

// Replaces the clerk's saved notes, as another tab would.
pub fn store_notes(tab: BrowserTab, text: Str) {
  tab.store(:local, "notes", "\{\"texts\": \{\"own\": {json.encode(text)}\}\}")
}

// `aside` and `absent` are lists of names, or "Nobody".
pub data Chamber { time: Text, eligible: Text, aside: Text, absent: Text, note: Text, flag: Text? }

pub fn chamber(tab: BrowserTab) -> Chamber {
  parts = tab.texts(css(".chamber :is(header time, .eligible-count, .abridged-text, .flag)"))
  expect parts.size is 5 | 6
  Chamber {
    time: parts[0],
    eligible: parts[1],
    aside: parts[2],
    absent: parts[3],
    note: parts[4],
    flag: parts.get(5),
  }
}

pub fn choose_from_menu(tab: BrowserTab, label: Str) {
  tab.click("Meetings")
  tab.click(label)
}

pub fn checks_listed(tab: BrowserTab) -> List<Text> { tab.texts(css(".checks p")) }

pub fn councillor(number: Int) -> Text {
  "Councillor {["Alexandra", "Bo", "Christopher"][number % 3]} Weatherby{number}"
}

// Sixty members, with a recorded vote for each item. The first ten leave before the last vote, but
// are named in it. Member n votes for, votes against, abstains or isn't named as n + item goes
// round.
pub fn large_council(vote_count: Int) -> Text {
  everyone = List.filled_by(60, number => number)
  var lines: List<Text> = [
    "Quorum: 20",
    "Members: {everyone.map(councillor).join(", ")}",
    "18:00 Present: all",
  ]
  for item in 1..=vote_count {
    time = time_text(18 * 60 + 5 * item)
    is_last = item == vote_count
    lines.extend(["{time} Item {item}", "{time} Weatherby59 moves: That it be so."])
    if is_last {
      lines.push("{time} {everyone[..10].map(number => "Weatherby{number}").join(", ")} leave")
    }

    var sides = List<Text>()
    for turn, word in ["for", "against", "abstaining"] {
      voters =
        everyone.filter(number => (number + item) % (if number < 10 { 3 } else { 4 }) == turn)
      sides.push("{word} {voters.map(number => "Weatherby{number}").join(", ")}")
    }

    lines.push("{time} Recorded vote: {sides.join("; ")}")
  }

  "{lines.join("\n")}\n21:00 Close"
}
