# Reviews

**Bugs 3, 6, 7 and 9 are still open.** Bugs 1, 2, 4, 5, 8 and 10 have since been mended. Of the gaps,
`Item 5,6`, `Item 5&6`, `Item 1)` and `Item 2*` are now unreadable, and `Item 5-a` is queried if a
member stood aside for item 5.

## 9 January 2027, after "Items taken together" (195f344)

**Tried,** mostly in Chromium: the ticket's seven cases; standing aside, parts, recesses and flags
where they meet items taken together; odd numbers, names and times; midnight; notes pasted twice;
text that isn't notes; a motion moved during another; the copied and downloaded minutes against the
screen; replacing notes and undoing; random clicks; 150 members; and 2,000 lines with 60 members,
which took 6 seconds to paste and show. The ticket's cases came out right, and no proved rule was
seen to fail. Four bugs were found, all in what's only tested.

Below, " / " separates lines. Unless they give their own quorum, the notes begin with these three
lines and end with `18:30 Close`.

    Quorum: 3
    Members: Ann Ash (Chair), Bo Birch, Cy Cole, Di Dale
    18:00 Present: all

### Bugs, worst first

**1. The copied and downloaded minutes put an amendment under the wrong motion.**

    18:00 Item 1: Kiosk
    18:01 Ash moves: That we paint the kiosk.
    18:03 Birch moves: That the public be excluded.
    18:04 Vote: 1 for, 3 against
    18:05 Cole amends: Add in green.
    18:07 Vote: 4 for
    18:08 Vote: 4 for

- Right: Cole's amendment is under Ash's motion, the only one still open. SPEC.md says that
  amendments are nested inside their motions, and the Minutes screen does show it there.
- Seen: **Copy the minutes** and **Download** give this, with nothing to check. It reads as a carried
  amendment to a motion that was lost. A procedural motion in the middle of a debate is ordinary.

      Motion by Ann Ash: That we paint the kiosk.
      Carried: 4 for, 0 against.

      Motion by Bo Birch: That the public be excluded.
      Lost: 1 for, 3 against.

          Amendment by Cy Cole: Add in green.
          Carried: 4 for, 0 against.

**2. Some ranges are accepted, and a member who stood aside is then counted.**

`18:00 Item 6 / 18:01 Cole stands aside / 18:05 Items 5...7 and 9 / 18:06 Ash moves: Approve. /
18:07 Vote: 4 for`

- Right: the Items line is unreadable, since the ticket and README.md refuse a range. "5..7" and
  "5…7" are refused.
- Seen: an entry "Items 5...7 and 9", in which Cole counts. The vote isn't flagged, and there's
  nothing to check. It's the same with a Unicode hyphen (U+2010) or a minus sign (U+2212) between 5
  and 7, which look just like the "5-7" that's refused.

**3. Setting the quorum erases the rest of its line, for good.**

`Quorum: 2<tab>Members: Ann Ash, Bo Birch, Cy Cole / 18:00 Present: all / 18:30 Close`, as a row of
a table is pasted. The page says "Give a quorum". Type 2 in the Quorum field, and press Enter.

- Right: the clerk's other words are kept, or she's asked first, as she is before a file replaces
  them.
- Seen: the line becomes `Quorum: 2`, and the members are gone from the saved notes. Nothing says so,
  and neither Ctrl+Z nor a reload brings them back. `Quorum: 4 (a third of the members, standing
  order 3d)` loses its remark in the same way.

**4. Words that only say that an untitled entry is resumed become its title.**

`18:00 Item 1 / 18:10 Item 2 / 18:20 Item 1: continued`

- Right: the heading is "Item 1". README.md gives this very line as a way to say that an item is
  continued, and the ticket says that a title is optional.
- Seen: the heading is "Item 1: continued", and the paragraph begins "Item 1 (continued) was
  considered from 18:00", with nothing to check. Likewise `18:00 Items 5 and 6 / 18:10 Item 7 / 18:20
  Items 5 and 6 resumed: after the site visit` is headed "Items 5 and 6: after the site visit".

### Gaps, for the owner to decide

Each was tried. Most are in README.md as deliberate. Unless it says otherwise, there's nothing to
check.

A member is counted who perhaps shouldn't be:
- `Item 5,6`, `Item 5&6` and `Item 5-a` are items apart from 5. If item 5 is called too, a member who
  stood aside for it counts in them, and a vote with her ballot isn't flagged.
- A departure after the colon is missed in other wording: `Cole: has left`, or `Cole declares an
  interest: goes out`. The second is minuted as "did not stand aside".
- A missed line break hides a deed: `Ash: Thanks. 18:03 Dale leaves`, or `Cole stands aside: owns it
  18:02 Dale stands aside: so does she`.
- `Cole leaves for item 5 and returns` leaves Cole present throughout, though "leaves and returns for
  item 2" is refused.
- `Members: Ann Ash, the Chair, Bo Birch, MBE` is four members, so two people meet a quorum of 3.
- A line that begins with # is skipped, even `# 18:01 Cole leaves`. Neither README.md nor the guide
  says so.

A member is left out who perhaps shouldn't be:
- `Present: all except Cole (arrives 18:02)` minutes Cole as absent, and `Cole leaves: returns at
  18:05` never brings Cole back.
- `18:20 Apologies: Dale`, meant for leaving early, takes Dale out of "all" from 18:00.
- `Jo Left: hello` has Jo leave, and `Mrs Cole leaves` takes out Cy Cole.

The minutes may mislead:
- The copied and downloaded minutes don't warn of unreadable lines, as the screen does. A mistyped
  vote is just "Not decided" there. And the Minutes screen doesn't warn of queries, such as "Item 3
  is never called" on a line that stands aside.
- `Cole: declares an interest as the owner` and `Dale leaves: declares an interest` minute no
  interest.
- A casting vote carries a motion though the chair has stood aside and left.
- A motion that nobody seconded stays open, so a later `Vote: agreed` in its item carries it.
- The paragraph for "Items 5 and 6" doesn't say which of them an interest was in.
- `Birch seconds: …` isn't a speech, so the seconder's minutes go to the mover.
- `Item 6 deferred`, when no item is under way, leaves nothing in the minutes.
- Numbers lose their capitals, so `Item 27/0123/FUL` is headed "Item 27/0123/ful". `Items 2027-14 and
  2027-15` is refused as a range, so items that are numbered so can't be taken together.

Not counted as a bug, since no meeting has it: with 200 amendments open at once, selecting the item
overflows the stack. With 150 it's fine, and the notes aren't lost.

## 9 January 2027, a second look (06b701c)

**Tried,** on the release build in Chromium, where the review above didn't look: the timeline's
drawing, pointer and keys; windows from 320 to 1920 wide, with and without scroll bars; undo; two
tabs; damaged storage; files in other encodings; odd titles for downloads; the CSV file; printing to
PDF, also in dark mode; 130 speakers and items; typing into 700 lines, at 64 ms a key; several deeds
on a line; and characters that can't be seen. The tests of the rules, the reader and the reports also
pass as JavaScript, and no proved rule was seen to fail.

Six more bugs were found, all in what's only tested. They're numbered on from the four above, and
the notes begin and end as they do there.

### Bugs, worst first

**5. On a desktop, a selected item's speaking minutes are cut off, so that 20 reads as 2.**

Open the invented council in a window 1440 by 900, with scroll bars that take up room, which is
Chromium's default on Linux. Select item 3, and scroll down to its speaking times.

- Right: the minutes are 20, 20, 15, 13, 13, 8, 4, 4, 4, 2 and 1. SPEC.md says that selecting an item
  gives speaking times, and the ticket asked for the same fault to be mended on a phone.
- Seen: they read 2, 2, 1, 1 and 1, and the other six are blank, until the table is scrolled
  sideways. It's as narrow at 1280 and 1920 wide. With scroll bars hidden the figures fit at those
  widths, but are still cut at 860. They fit at 800 and below, and on the Minutes screen.

**6. A paste that has a soft return can't be undone, so what it replaced is lost.**

`18:00 Item 1 / 18:01 Cole stands aside / 18:02 Ash moves: Paint it. / 18:05 Vote: 4 for`. Select the
line at 18:01, and paste over it `18:01 Note: one<U+000B>18:01 Note: two`. Press Ctrl+Z.

- Right: Cole's line comes back, and the vote's flag with it, as they do if the paste has an ordinary
  line break. README.md says that a word processor's soft return ends a line "as Enter does".
- Seen: nothing changes in three presses, and the line is gone from the saved notes. It's the same
  with U+2028 or a page break. If all the notes were selected, Ctrl+Z brings them back but keeps the
  pasted text above them, and saves the two together.

**7. The item that a motion or an amendment names is accepted, and then ignored.**

    18:00 Item 1
    18:00 Cole stands aside for item 2
    18:10 Item 2
    18:11 Ash moves: Sell the mill.
    18:15 Item 3
    18:16 Birch moves: Paint the kiosk.
    18:17 Cole amends on item 2: Not the wheel.
    18:18 Vote: 4 for
    18:19 Vote: 4 for
    18:20 Item 2 resumed
    18:21 Vote: 3 for

- Right: the line at 18:17 is unreadable or queried, since it names an item that isn't under way.
  README.md says that a line that can't be read "is listed, and never guessed at".
- Seen: there's nothing to check. "Not the wheel" is minuted as a carried amendment to "Paint the
  kiosk", with Cole's ballot counted, and "on item 2" is nowhere in the minutes.
- It can happen within items taken together too. After `Items 5 and 6 / Ash moves on item 5: Approve.
  / Birch moves on item 6: Refuse.`, the line `Cole amends on item 5: …` amends Birch's motion. The
  minutes don't say which item was approved, and which refused.

**8. A character that can't be seen makes another item, in which a member who stood aside counts.**

`18:00 Item 4 / 18:01 Cole stands aside / 18:04 Item 5 / 18:05 Item 4<U+200B> / 18:06 Ash moves:
Approve. / 18:07 Vote: 4 for`. Text that's copied from a web page or an email can have such a
zero-width space.

- Right: item 4 is continued and the vote is flagged, or else the line is unreadable. SPEC.md says
  that a member who stood aside never counts. The same character after a name is ignored.
- Seen: the minutes have two headings that both read "Item 4". Cole counts in the second, the vote
  isn't flagged, and there's nothing to check. It's the same with a left-to-right mark (U+200E). And
  `Items 5 and 6`, continued as `Items 6<U+200B> and 5`, is in the minutes twice.

**9. The timeline hides some of the business of a busy minute, at every zoom.**

`18:00 Item 1 / 18:01 Ash moves: Sell. / 18:02 Birch amends: A / 18:03 Cole amends: B / 18:20 Vote: 1
for, 3 against / 18:20 Vote: 4 for / 18:20 Vote: 4 for`

- Right: the Votes lane shows three votes, one of them lost.
- Seen: it shows two ticks. The third vote's mark covers the first exactly, so the lost vote can't be
  seen or clicked there.
- Likewise in `18:00 Item 1 / 18:10 Items 2 and 3 / 18:10 Vote: agreed / 18:10 Item 4`, the bar for
  items 2 and 3 is wholly under item 4's, even after **Zoom to item**. It's the same for one item.
  The agenda's list and the minutes do have them.

**10. After an edit, the chamber can put one moment's time on another's attendance.**

`18:00 Item 1 / 18:02 Ash moves: X / 18:10 Cole and Dale leave / 18:10 Vote: 4 for`. Click **Show
18:10** on the flag. In the notes, add `18:03 Birch seconds / 18:04 Birch: Agrees. / 18:05 Cole:
Agrees.` above the lines at 18:10, and go back to the timeline.

- Right: the chamber still shows the vote at 18:10, with 2 eligible and its flag, since the edit
  changed nobody's attendance.
- Seen: it says 18:10, with 4 eligible and no flag, above the note from 18:05.

### More gaps, for the owner to decide

Each was tried. Unless it says otherwise, there's nothing to check.

A member is counted who perhaps shouldn't be:
- `Item 4(a)` and `Item 4a` are two items, and so are `Item 4` and `Item 04`, `Item 1` and `Item 1)`,
  and `Item 2` and `Item 2*`. Standing aside in the first doesn't reach the second.
- `Cole (stands aside) leaves` is only a departure, and `Dale (stands aside) declares an interest` is
  minuted as "did not stand aside". So is `Birch declares an interest: recused`.
- `18:09 Cole stands aside: owns the mill / 18:10 Item 2: The mill` stands Cole aside for the item
  before, and counts him for the mill.
- `Cole stands aside and declares an interest in item 2`, during item 1, leaves him counted in
  item 1.

The minutes may mislead:
- A line with two deeds gives its words to both. `Cole declares an interest and moves: That we paint
  it.` is minuted as "declared an interest (That we paint it)".
- `Withdrawn: Birch's amendment` withdraws Cole's, if his is the latest. The next vote then goes to
  Birch's.
- A second `Recess` with no `Resume` between isn't queried, nor is `Recess: ends`, so the item loses
  that time. `Closed: to the press and public` closes the meeting, and so ends the item.
- A queried `Item 5 ends`, during items 5 and 6, "ends nothing", but does end the speech under way.
- `Vote: unanimous` is minuted as "Carried without a count", with no word that it was unanimous.
- Two recorded votes in one minute and item, as on an amendment and its motion, have the same heading
  in the voting record.

Work can be lost, or a warning can't be cleared:
- Looking at another screen, or setting the quorum, ends Ctrl+Z for every edit before it.
- Notes that are pasted over an invented meeting are kept as that meeting, and marked as invented.
- A true gap of over three hours, as from `11:00 Recess` to `14:30 Resume`, puts "1 line of the notes
  needs checking, so this may be wrong" on the Minutes screen. The print styles keep it.
- Besides flags, only 50 things to check are listed, and an innocent query can't be dismissed. So 50
  of those hide a later "Item 9 is never called", which is only counted.
- `Ash moves: That the treasurer stand aside.` is queried, though README.md says that a motion's
  words "aren't searched".
