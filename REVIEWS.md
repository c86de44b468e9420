# Reviews

## 9 January 2027, after "Items taken together" (195f344)

**Tried,** mostly in Chromium: the ticket's seven cases; standing aside, parts, recesses and flags
where they meet items taken together; odd numbers, names and times; midnight; notes pasted twice;
text that isn't notes; a motion moved during another; the copied and downloaded minutes against the
screen; replacing notes and undoing; random clicks; 150 members; and 2,000 lines with 60 members,
which took 6 seconds to paste and show. The ticket's cases came out right, and no proved rule was
seen to fail. Four bugs were found, all in what's only tested.

Below, " / " separates lines. Unless they give their own quorum, the notes begin with these three
lines and end with `18:30 Close`.

    Quorum: 3
    Members: Ann Ash (Chair), Bo Birch, Cy Cole, Di Dale
    18:00 Present: all

### Bugs, worst first

**1. The copied and downloaded minutes put an amendment under the wrong motion.**

    18:00 Item 1: Kiosk
    18:01 Ash moves: That we paint the kiosk.
    18:03 Birch moves: That the public be excluded.
    18:04 Vote: 1 for, 3 against
    18:05 Cole amends: Add in green.
    18:07 Vote: 4 for
    18:08 Vote: 4 for

- Right: Cole's amendment is under Ash's motion, the only one still open. SPEC.md says that
  amendments are nested inside their motions, and the Minutes screen does show it there.
- Seen: **Copy the minutes** and **Download** give this, with nothing to check. It reads as a carried
  amendment to a motion that was lost. A procedural motion in the middle of a debate is ordinary.

      Motion by Ann Ash: That we paint the kiosk.
      Carried: 4 for, 0 against.

      Motion by Bo Birch: That the public be excluded.
      Lost: 1 for, 3 against.

          Amendment by Cy Cole: Add in green.
          Carried: 4 for, 0 against.

**2. Some ranges are accepted, and a member who stood aside is then counted.**

`18:00 Item 6 / 18:01 Cole stands aside / 18:05 Items 5...7 and 9 / 18:06 Ash moves: Approve. /
18:07 Vote: 4 for`

- Right: the Items line is unreadable, since the ticket and README.md refuse a range. "5..7" and
  "5…7" are refused.
- Seen: an entry "Items 5...7 and 9", in which Cole counts. The vote isn't flagged, and there's
  nothing to check. It's the same with a Unicode hyphen (U+2010) or a minus sign (U+2212) between 5
  and 7, which look just like the "5-7" that's refused.

**3. Setting the quorum erases the rest of its line, for good.**

`Quorum: 2<tab>Members: Ann Ash, Bo Birch, Cy Cole / 18:00 Present: all / 18:30 Close`, as a row of
a table is pasted. The page says "Give a quorum". Type 2 in the Quorum field, and press Enter.

- Right: the clerk's other words are kept, or she's asked first, as she is before a file replaces
  them.
- Seen: the line becomes `Quorum: 2`, and the members are gone from the saved notes. Nothing says so,
  and neither Ctrl+Z nor a reload brings them back. `Quorum: 4 (a third of the members, standing
  order 3d)` loses its remark in the same way.

**4. Words that only say that an untitled entry is resumed become its title.**

`18:00 Item 1 / 18:10 Item 2 / 18:20 Item 1: continued`

- Right: the heading is "Item 1". README.md gives this very line as a way to say that an item is
  continued, and the ticket says that a title is optional.
- Seen: the heading is "Item 1: continued", and the paragraph begins "Item 1 (continued) was
  considered from 18:00", with nothing to check. Likewise `18:00 Items 5 and 6 / 18:10 Item 7 / 18:20
  Items 5 and 6 resumed: after the site visit` is headed "Items 5 and 6: after the site visit".

### Gaps, for the owner to decide

Each was tried. Most are in README.md as deliberate. Unless it says otherwise, there's nothing to
check.

A member is counted who perhaps shouldn't be:
- `Item 5,6`, `Item 5&6` and `Item 5-a` are items apart from 5. If item 5 is called too, a member who
  stood aside for it counts in them, and a vote with her ballot isn't flagged.
- A departure after the colon is missed in other wording: `Cole: has left`, or `Cole declares an
  interest: goes out`. The second is minuted as "did not stand aside".
- A missed line break hides a deed: `Ash: Thanks. 18:03 Dale leaves`, or `Cole stands aside: owns it
  18:02 Dale stands aside: so does she`.
- `Cole leaves for item 5 and returns` leaves Cole present throughout, though "leaves and returns for
  item 2" is refused.
- `Members: Ann Ash, the Chair, Bo Birch, MBE` is four members, so two people meet a quorum of 3.
- A line that begins with # is skipped, even `# 18:01 Cole leaves`. Neither README.md nor the guide
  says so.

A member is left out who perhaps shouldn't be:
- `Present: all except Cole (arrives 18:02)` minutes Cole as absent, and `Cole leaves: returns at
  18:05` never brings Cole back.
- `18:20 Apologies: Dale`, meant for leaving early, takes Dale out of "all" from 18:00.
- `Jo Left: hello` has Jo leave, and `Mrs Cole leaves` takes out Cy Cole.

The minutes may mislead:
- The copied and downloaded minutes don't warn of unreadable lines, as the screen does. A mistyped
  vote is just "Not decided" there. And the Minutes screen doesn't warn of queries, such as "Item 3
  is never called" on a line that stands aside.
- `Cole: declares an interest as the owner` and `Dale leaves: declares an interest` minute no
  interest.
- A casting vote carries a motion though the chair has stood aside and left.
- A motion that nobody seconded stays open, so a later `Vote: agreed` in its item carries it.
- The paragraph for "Items 5 and 6" doesn't say which of them an interest was in.
- `Birch seconds: …` isn't a speech, so the seconder's minutes go to the mover.
- `Item 6 deferred`, when no item is under way, leaves nothing in the minutes.
- Numbers lose their capitals, so `Item 27/0123/FUL` is headed "Item 27/0123/ful". `Items 2027-14 and
  2027-15` is refused as a range, so items that are numbered so can't be taken together.

Not counted as a bug, since no meeting has it: with 200 amendments open at once, selecting the item
overflows the stack. With 150 it's fine, and the notes aren't lost.
