// The chamber's time, seats, count, note and flag are of one moment, however the notes change.
import random
import test_tabs { BrowserTab, role }
import ../../app
import ../models/by_hand { Row, Sheet, work_through }
import ../models/drawn { Drawn, Line, clock_text, draw }
import ./page_helpers { Chamber, chamber, notes_field, open_with_notes, store_notes }

with test_tabs

const short_vote = """
  Quorum: 3
  Members: Ann Ash (Chair), Bo Birch, Cy Cole, Di Dale
  18:00 Present: all
  18:00 Item 1
  18:02 Ash moves: Approve.
  18:10 Cole and Dale leave
  18:10 Vote: 4 for
  18:30 Close
  """

fn rewrite(tab: BrowserTab, notes: Str) {
  tab.click(role(:tab, "Notes"))
  tab.type(notes_field, notes)
  tab.click(role(:tab, "Timeline"))
}

test "the chamber stays on a vote when earlier speeches are added, and deleted again" {
  tab = open_with_notes(short_vote)
  tab.click("Show 18:10")
  speeches = "18:03 Birch seconds\n18:04 Birch: Agrees.\n18:05 Cole: Agrees."
  for notes in [short_vote.replace("18:10 Cole", "{speeches}\n18:10 Cole"), Text(short_vote)] {
    rewrite(tab, notes)
    expect chamber(tab) == Chamber {
      time: "18:10",
      eligible: "2",
      aside: "Nobody",
      absent: "Cy Cole, Di Dale",
      note: "18:10 Vote: 4 for",
      flag: "4 ballots from 2 eligible members present. Taken without a quorum, with 2 eligible members present.",
    }
  }
}

test "it stays on the flagged vote that it opened on, once that's been put right" {
  tab = open_with_notes(short_vote)
  tab.click(role(:tab, "Timeline"))
  rewrite(tab, short_vote.replace("Cole and Dale leave", "Cole: Agrees."))
  expect chamber(tab) == Chamber {
    time: "18:10",
    eligible: "4",
    aside: "Nobody",
    absent: "Nobody",
    note: "18:10 Vote: 4 for",
    flag: none,
  }
}

// A drawn meeting with only some of its timed lines.
fn abridged(meeting: Drawn, edit dice: random.Rng) -> Drawn {
  lines = meeting.lines.filter(_ => dice.below(5) > 0)
  heading = meeting.text.lines().filter(text => not meeting.lines.any(line => line.text == text))
  Drawn {
    ..meeting,
    lines,
    text: "{heading.join("\n")}\n{lines.map(line => line.text).join("\n")}",
  }
}

// Whether all that the chamber shows is true of this row, at a time that the row lasts through.
fn is_shown(shown: Chamber, sheet: Sheet, row: Row) -> Bool {
  minutes = List.filled_by(max(row.until - row.line.at, 1), step => clock_text(row.line.at + step))
  absent =
    sheet.members.filter(who => not row.room.has(who) and not sheet.stood_aside(who, row.item))
  names = if absent.is_empty() {
    "Nobody"
  } else {
    absent.map(who => Text(who.full_name)).join(", ")
  }

  (noted, wording) = shown.note.cut(' ')
  minutes.has(shown.time)
    and shown.eligible == "{sheet.eligible(row)}"
    and shown.absent == names
    and noted == clock_text(row.line.at)
    and row.line.text.words().list().join(" ").ends_with(" {wording else ""}")
    and shown.flag == sheet.flag(row)
}

fn lines_at(meeting: Drawn, time: Str) -> List<Line> {
  meeting.lines.filter(line => clock_text(line.at) == time)
}

test "as another tab adds and deletes lines, the chamber keeps its time, and its note if it can" {
  set_time_limit(120s)
  seed: u32 = each(1, 2, 3, 4)
  whole = draw(seed, 24)
  var dice = random.new(seed), meeting = abridged(whole, edit dice)
  tab = open_with_notes(meeting.text)
  tab.click(role(:tab, "Timeline"))
  for _ in 0..16 {
    step = if dice.below(4) == 0 { "Previous note" } else { "Next note" }
    if not tab.is_disabled(step) { tab.click(step) }
    (before, edited) = (chamber(tab), abridged(whole, edit dice))
    store_notes(tab, edited.text)

    (after, sheet) = (chamber(tab), work_through(edited))
    expect sheet.rows.any(row => is_shown(after, sheet, row))
    has_time = sheet.rows.any(row => {
      List
        .filled_by(row.until - row.line.at + 1, gone => clock_text(row.line.at + gone))
        .has(before.time)
    })

    expect not has_time or after.time == before.time
    own_lines = lines_at(meeting, before.time)
    expect own_lines.is_empty()
      or own_lines != lines_at(edited, before.time)
      or after.note == before.note
    meeting = edited
  }
}
