// The chamber's time, seats, count, note and flag are of one moment, however the notes change.
import test_tabs { BrowserTab, css, role }
import ./app
import ./page_helpers { notes_field, open_with_notes }

with test_tabs

const short_vote = """
  Quorum: 3
  Members: Ann Ash (Chair), Bo Birch, Cy Cole, Di Dale
  18:00 Present: all
  18:00 Item 1
  18:02 Ash moves: Approve.
  18:10 Cole and Dale leave
  18:10 Vote: 4 for
  18:30 Close
  """

// Its time, its count, who isn't present, its note, and its flag if it has one.
fn chamber(tab: BrowserTab) -> List<Text> {
  parts = "header time, .eligible-count, dd:last-of-type .abridged-text, .note-wording .abridged-text, .flag"
  tab.texts(css(".chamber :is({parts})"))
}

fn rewrite(tab: BrowserTab, notes: Str) {
  tab.click(role(:tab, "Notes"))
  tab.type(notes_field, notes)
  tab.click(role(:tab, "Timeline"))
}

test "the chamber stays on a vote when earlier speeches are added, and deleted again" {
  tab = open_with_notes(short_vote)
  tab.click("Show 18:10")
  speeches = "18:03 Birch seconds\n18:04 Birch: Agrees.\n18:05 Cole: Agrees."
  for notes in [short_vote.replace("18:10 Cole", "{speeches}\n18:10 Cole"), Text(short_vote)] {
    rewrite(tab, notes)
    expect chamber(tab) == [
      "18:10",
      "2",
      "Cy Cole, Di Dale",
      "18:10 Vote: 4 for",
      "4 ballots from 2 eligible members present. Taken without a quorum, with 2 eligible members present.",
    ]
  }
}

test "it stays on the flagged vote that it opened on, once that's been put right" {
  tab = open_with_notes(short_vote)
  tab.click(role(:tab, "Timeline"))
  rewrite(tab, short_vote.replace("Cole and Dale leave", "Cole: Agrees."))
  expect chamber(tab) == ["18:10", "4", "Nobody", "18:10 Vote: 4 for"]
}
