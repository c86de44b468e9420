import test_tabs { css, open_tab, role, wait }
import ../../app
import ./page_helpers {
  checks_listed, choose_from_menu, in_view, notes_field, open_with_notes, spans_drawn, store_notes,
}

with test_tabs

const pond = """
  Meeting: Pond Committee
  Quorum: 2
  Members: Ann Ash, Bo Birch, Cy Cole
  23:30 Present: all
  23:30 Item 1: Ducks
  23:35 Ash moves: More ducks
  23:40 Cole stands aside: sells ducks
  00:10 Vote: 2 for, 1 against
  00:20 Close
  """

test "pasted notes are checked and drawn, and are still there on the next visit" {
  tab = open_with_notes(pond)
  expect tab.is_visible("3 members, 1 item, 6 timed notes")
  expect checks_listed(tab) == ["3 ballots from 2 eligible members present."]
  tab.click("Show 00:10")
  expect tab.texts(css(".eligible-count")) == ["2"]
  tab.close()

  later = open_tab("/")
  expect later.texts(css("h1")) == ["Pond Committee"]
  expect spans_drawn(later, ".sitting") == ["23:30-00:20"]
}

test "a line that can't be read is listed until it's mended" {
  tab = open_with_notes(pond.replace("Cole stands", "Coal stands"))
  expect checks_listed(tab) == ["“Coal” isn’t on the Members or Others line."]
  tab.click("Edit line 7")
  expect tab.is_focused(notes_field)
  tab.type(notes_field, pond.replace("1 against", "0 against"))
  expect tab.is_visible("Nothing to check.")
}

test "Edit line brings that line into sight, and what's typed there is saved" {
  tab = open_tab("/")
  tab.click(role(:tab, "Notes"))
  tab.click("Edit line 78")
  wait(1s)
  (field, box) = (tab.bounding_box(notes_field), tab.bounding_box(css("#notes-box")))
  expect box.y < field.y + field.height * 78.0 / 147.0 < box.y + box.height
  for key in ["x", "enter", "tab"] { tab.press(key) }
  tab.reload()
  tab.click(role(:tab, "Notes"))
  expect tab.value(notes_field).contains("21:12 Vote: 6 for, 4 against, 1 abstainingx\n  \n")
}

test "the quorum's field rewrites the notes, and ignores what isn't a quorum" {
  tab = open_with_notes(pond)
  tab.type("Quorum", "3")
  tab.press("enter")
  expect tab.value(notes_field) == pond.replace("Quorum: 2", "Quorum: 3")
  expect checks_listed(tab)[0].ends_with("Taken without a quorum, with 2 eligible members present.")
  tab.type("Quorum", each("0", "", "2.5"))
  tab.press("enter")
  expect tab.value(notes_field).contains("Quorum: 3\n")
}

test "an invented meeting opens afresh, and leaves the clerk's own notes alone" {
  tab = open_with_notes(pond)
  tab.click(role(:tab, "Timeline"))
  tab.click("Item 1: Ducks")
  tab.click("Zoom in")
  choose_from_menu(tab, "Allotments committee, 40 minutes")
  wait(1s)
  expect in_view(tab) == "10:00 to 10:40" and tab.count(css(".item-panel")) == 0
  tab.click(role(:tab, "Notes"))
  tab.type(notes_field, "10:00 Close")
  tab.click("Back to my notes")
  expect tab.value(notes_field) == pond
}

test "cutting the notes short leaves nothing pointing at what has gone" {
  tab = open_tab("/")
  tab.click("Item 8: Gulls")
  tab.click("Zoom to item")
  wait(1s)
  tab.click(role(:tab, "Notes"))
  tab.type(notes_field, "Members: Ash\n09:00 Ash arrives")
  tab.click(role(:tab, "Timeline"))
  expect in_view(tab) == "09:00 to 09:00" and tab.texts(css(".eligible-count")) == ["1"]
  expect tab.count(css(".item-panel")) == 0
}

test "empty notes offer a template, which is the guide's examples and has no faults" {
  tab = open_with_notes("")
  tab.click(role(:tab, "Timeline"))
  tab.click("Write the notes")
  tab.click("Start from a template")
  expect tab.is_visible("4 members, 4 items, 24 timed notes")
    and tab.is_visible("Nothing to check.")
  expect tab.value(notes_field).contains("Recorded vote: for")
  expect tab.value(notes_field).contains("Items 3 and 4: The paths")
}

test "two tabs share the notes, even while one is drawing them" {
  first = open_with_notes(pond)
  second = open_tab("/")
  second.click("Item 1: Ducks")
  first.type(notes_field, "Meeting: Emptied\n10:00 Item 1")
  expect second.texts(css("h1, .item-panel h2")) == ["Emptied", "Item 1"]
  second.type("Quorum", "4")
  second.press("enter")
  expect first.value(notes_field) == "Quorum: 4\nMeeting: Emptied\n10:00 Item 1"
}

test "the page still works when the browser can't save" {
  tab = open_tab("/")
  tab.set_storage_full(true)
  tab.click("Paste your notes")
  tab.paste(notes_field, pond)
  expect tab.count(role(:alert)) == 1
  tab.click(role(:tab, "Timeline"))
  expect tab.is_visible("Item 1: Ducks")
}

test "a file replaces the clerk's notes only once she agrees, and they can be downloaded" {
  tab = open_with_notes(pond)
  tab.add_file("parks.txt", "text/plain", "Meeting: Parks\r\n10:00 Close".bytes)
  tab.drop_files(css(".editor"), ["parks.txt"])
  tab.click("Cancel")
  tab.click("Download")
  expect tab.downloads().map(file => (file.name, file.text()))
    == [("Pond Committee notes.txt", pond)]
  tab.drop_files(css(".editor"), ["parks.txt"])
  tab.click("Replace")
  expect tab.value(notes_field) == "Meeting: Parks\n10:00 Close"
}

test "a file that isn't text is refused" {
  tab = open_with_notes(pond)
  tab.add_file("notes.docx", "application/zip", [0x50, 0x4b, 0xff, 0xfe])
  tab.drop_files(css(".editor"), ["notes.docx"])
  expect tab.is_visible("That file isn’t plain text. Paste its words in instead.")
  expect tab.value(notes_field) == pond
}

test "an invented meeting that was changed can be put back" {
  tab = open_tab("/")
  tab.click(role(:tab, "Notes"))
  expect not tab.is_visible("Restore the original")
  tab.type(notes_field, "")
  tab.click("Restore the original")
  tab.click("Undo changes")
  expect tab.is_visible("12 members, 9 items, 129 timed notes")
}

test "a soft return from a word processor ends a line" {
  tab = open_with_notes(pond.replace("ducks\n", "ducks\u{2028}"))
  expect checks_listed(tab) == ["3 ballots from 2 eligible members present."]
}

test "setting the quorum doesn't erase what follows a soft return" {
  tab = open_with_notes("Quorum: 2\u{2028}Members: Ash\u{2028}18:00 Close")
  tab.type("Quorum", "1")
  tab.press("enter")
  expect tab.value(notes_field) == "Quorum: 1\nMembers: Ash\n18:00 Close"
}

test "every line break in Unicode ends a line, in notes that are pasted, opened or already saved" {
  breaks = ["\n", "\r\n", "\r", "\u{b}", "\u{c}", "\u{85}", "\u{2028}", "\u{2029}"]
  lines = pond.lines()
  var text = Text(lines[0])
  for index, line in lines[1..] { text.add("{breaks[index]}{line}") }

  way = each("pasted", "opened", "saved")
  tab = open_with_notes(if way == "pasted" { text } else { "" })
  if way == "opened" {
    tab.add_file("pond.txt", "text/plain", text.bytes)
    tab.drop_files(css(".editor"), ["pond.txt"])
  } else if way == "saved" {
    store_notes(tab, text)
  }

  expect tab.value(notes_field) == pond
  expect checks_listed(tab) == ["3 ballots from 2 eligible members present."]
}

test "the guide gives its rules on roll calls and interests as short points" {
  tab = open_with_notes("")
  entry = each("roll call", "Present: all", "Declaring keeps", "Standing aside loses")
  expect tab.count(css(".guide dd:has(li)"), showing: entry) == 1
  expect tab.texts(css(".guide li")).all(point => point.words().list().size <= 25)
}
