# Committee Meeting Timeline

A page for a clerk who has to say who was present for what. It lays out a long meeting by agenda
item, motion and speaker, draws attendance against the quorum, and shows who was entitled to vote
at each moment. It has no server, and the notes stay in the browser.

It's written in Stet, whose pages are experimental. It has only been tried in Chromium.

    stet run --watch    # serves it at http://127.0.0.1:8080, and needs Node 22.15 or later
    stet prove          # proves the claims
    stet test           # runs the tests, some of them in Chromium

## Using it

It opens on an invented six-hour council. **Paste your notes** starts a meeting of your own.

- **Timeline.** Point anywhere to see the chamber at that moment. Select an item for its speaking
  times and its attendance paragraph. Zoom in to read the notes themselves. `?` lists the keys.
  The chamber always shows a vote's flag whole. A list of names or a note that's too long for its
  place ends on a whole line with **… more**, which opens all of it. For a moment that you're only
  pointing at, click first to stay there.
- **Notes.** Paste, type or open a text file. Beside it are a guide, and a list of what to check.
- **Minutes.** Every item's paragraph and decisions, to copy, download or print.

The notes have to use the page's phrases. A line that it can't read is listed, and never guessed at.

    Quorum: 2
    Members: Ann Ash (Chair), Bo Birch, Cy Cole
    18:00 Present: all
    18:00 Item 1: The kiosk
    18:01 Cole stands aside: he owns it
    18:02 Ash moves: That we paint it.
    18:05 Birch amends: Add "green".
    18:07 Vote: 2 for, 0 against
    18:08 Vote: 3 for
    18:10 Close

Here the second vote is flagged, since only two members could take part.

### Who is counted

- **A Present line is a roll call.** From that line on, the members in the room are exactly those
  that it gives. Present lines that follow one another in the same minute make one roll call, so a
  long list can be split. A roll call that gives no member changes no member's attendance, and none
  removes anyone on the Others line. Each member that it takes out of the room gets one query,
  asking whether a departure was missed. Those who were already present get none.
- **"All" and "all except" never bring in a member who is on an Apologies line** anywhere in the
  notes. She comes in only by name: by arriving, or by being listed on a Present line. While she is
  in the room, "all" keeps her there.
- **One line that both declares an interest and leaves is standing aside,** for the items that it
  names, or else the current one. On separate lines it stays a declaration. But if a member who has
  declared an interest in an item, and hasn't stood aside for it, then has a line saying that they
  leave during it, that line is queried.
- **An interest's reason, after the colon, is never acted on.** A line that declares an interest or
  stands aside, and doesn't leave before its colon, gets one query if its reason has "leaves",
  "left", "withdraws" or "withdrew" as a whole word, in capitals or not. That is the whole rule: it
  may query an innocent "left", as in "left-hand plot", and it misses other wording, such as "goes
  out".
- **The minutes say "did not stand aside" of a member only if they list that member as present
  throughout.** Of any other member who only declared, they say "was out of the room", or "was in
  the room" with the times. Such a member still hasn't stood aside, so stays in the paragraph's
  lists, and counts whenever they're in the room. Someone on the Others line who only declared "did
  not stand aside", wherever they were.
- **After a name that a Present line gives as present, brackets may hold only that person's role**
  from the Members or Others line. Anything else makes the line unreadable: a later arrival or a
  departure needs a timed line of its own. Brackets after any other name, as after "all except" or
  on an Apologies line, aren't checked or acted on. The exception is a speech that's only a name and
  a colon, where they too may hold only the role.
- **A name ends with its brackets.** If it goes on after them, or never closes them, its timed line
  is unreadable, as "all except Cole (unwell) Dale" is. On a Members or Others line it's taken as
  one person, and listed to be checked.

## The rules that it keeps

The proofs in this table are about the notes once they've been read. They're stated in the terms of
[plain.stet](site/src/rules/plain.stet), which says briefly what the notes mean.

| The rule | What's proved |
|-|-|
| A member who stood aside for an item never counts toward its quorum | The number eligible is exactly the members who are present and haven't stood aside for the current item, and the quorum is checked against that. Someone who stands aside isn't eligible at any moment of the item, even before saying so or after it's resumed |
| A vote with more ballots than eligible members present is always flagged | Every vote is judged. It's marked as having too many ballots exactly when it has, and is then in the list of things to check. It's marked as lacking a quorum exactly when it does |
| An interrupted item totals only its own minutes, without recesses | An item's total is exactly the time for which it was the current item and the meeting wasn't in recess. No two items and the recesses add up to more than the meeting |
| Straight after a roll call of members, those counted present are exactly those that it gives | After the last line of a roll call that gives a member, each member is present exactly when one of its lines gives them. Any other roll call takes nobody out, and none takes out anyone on the Others line |
| A member who sent apologies is never counted present unless a line brings her in by name | Whenever she is counted, she has arrived or been listed by name, and hasn't left since. "All" gives every other member that it doesn't except, and gives her only while she's in the room |

It's also proved that an amendment is never put under a motion of another item, and that a motion is
never settled before an amendment that's under it.

The minutes never say "did not stand aside" of a member whom they don't list as present throughout
the item. That's only tested, on generated meetings.

Nor do they say it of a member who declared an interest in that item and left on the same line,
**so long as the leaving is before the colon.** After the colon it takes nobody out of the room, so
the minutes can still say "did not stand aside" or "remained in the room". The line is then queried
only for "leaves", "left", "withdraws" or "withdrew": an innocent "left" is queried too, and other
wording is missed. It's proved that no line is read as both a bare declaration and a departure by
one person. That it's read as standing aside, what the minutes then say, and the query are only
tested, on generated lines.

The reason given for an interest never changes who is counted. It's proved that such a line is read
as the same events, whatever its reason. Cutting the line at its colon is only tested.

**Only tested:** reading the text into notes, the order of notes within a minute, speaking times,
which motion an amendment or a vote belongs to, whether a vote was carried, the other queries, the
wording of the paragraphs and minutes, saving, and everything that's drawn. Attendance, item totals
and flags are also compared with simple models on generated meetings, and page tests measure the
drawing against its own axis. They also measure the chamber's flags, lists and notes against their
places, in windows from 320 to 1440 wide.

## What was decided where the brief is silent

- Standing aside covers the whole item. So noting it late can flag an earlier vote in that item.
  Declaring an interest without standing aside keeps the member's vote. Leaving in one of the item's
  recesses counts as leaving during it, and is queried. Only what's before a line's colon is acted
  on, so "and leaves" has to go there.
- Abstentions are ballots. A chair's casting vote isn't, and decides only a tie. A vote with no
  count, such as "agreed", is checked only for a quorum.
- Times are whole minutes, and notes in the same minute count in the order written. A meeting can
  pass midnight, and can run for up to 20 hours from its first line. A line that's out of order is
  put in its place, and queried.
- A split roll call gives everyone that any of its lines gives, so a list of exceptions has to be on
  one line. It takes members out at its last line, which is where they're queried. A Present line
  that can't be read gives nobody, but is still part of its roll call. Any other kind of timed line
  ends the roll call, even an Apologies line.
- If "all except" leaves only members who sent apologies and aren't in the room, it gives no member,
  and so takes nobody out.
- A speech runs until the next speech or piece of business, or until the speaker leaves, finishes or
  is taken out by a roll call. Moving a motion or an amendment is a speech.
- An item's number can't end with a comma, a stop, a semicolon or a dash. So "Item 4, resumed" is
  unreadable, and doesn't begin another item.
- A vote decides the latest question that's still open in its item.
- The browser keeps one meeting of your own, so download it before you start the next.

## The code

In site/src, `rules/` has the proved rules, `reading/` turns text into notes, and `report/` writes
paragraphs and queries. None of those has a var or a view. `state/` is what the page remembers, and
`timeline/`, `panels/` and `screens/` draw it.

It uses Stet's look, icons, data table, tree, panes, code field, gestures, uploads, tabs, menus,
dialogs, floating panels, toasts, tooltips and shortcuts. Three parts that might have fitted were
left out. The menus' Popover opens beside its button, where "… more" would cover a vote's flag.
extra/zoomable magnifies a picture both ways, where a timeline stretches only time and lays its
labels out again. widgets/range_slider has two thumbs in whole steps, where the overview strip's
window is dragged as a whole and follows a pinch smoothly.
