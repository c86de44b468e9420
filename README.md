# Committee Meeting Timeline

A page for a clerk who has to say who was present for what. It lays out a long meeting by agenda
item, motion and speaker, draws attendance against the quorum, and shows who was entitled to vote
at each moment. It has no server, and the notes stay in the browser.

It's written in Stet, whose pages are experimental. It has only been tried in Chromium.

    stet run --watch    # serves it at http://127.0.0.1:8080, and needs Node 22.15 or later
    stet prove          # proves the claims
    stet test           # runs the tests, some of them in Chromium

## Using it

It opens on an invented six-hour council. **Paste your notes** starts a meeting of your own.

- **Timeline.** Point anywhere to see the chamber at that moment. Select an item for its speaking
  times and its attendance paragraph. Zoom in to read the notes themselves. `?` lists the keys.
  The chamber always shows a vote's flag whole, and its panel scrolls if it must. A list of names or
  a note that's too long for its place ends on a whole line with **… more**, which opens all of it.
  For a moment that you're only pointing at, click first to stay there. The chamber opens on the first
  flagged vote, if there is one. Once you've seen it, it stays at the same time after any change to
  the notes, if the meeting still has that time, and on the same line, if that minute still has it.
  Opening another meeting or a file starts afresh.
- **Notes.** Paste, type or open a text file. Beside it are a guide, and a list of what to check.
- **Minutes.** Every item's paragraph and decisions, and any decisions outside the items, to copy,
  download or print. If any vote was recorded by name, a voting record follows.

The notes have to use the page's phrases. A line that it can't read is listed, and never guessed at.
A word processor's soft return or page break ends a line, as Enter does.

    Quorum: 2
    Members: Ann Ash (Chair), Bo Birch, Cy Cole
    18:00 Present: all
    18:00 Item 1: The kiosk
    18:01 Cole stands aside: he owns it
    18:02 Ash moves: That we paint it.
    18:05 Birch amends: Add "green".
    18:07 Vote: 2 for, 0 against
    18:08 Vote: 3 for
    18:10 Close

Here the second vote is flagged, since only two members could take part.

### Who is counted

- **A Present line is a roll call.** From that line on, the members in the room are exactly those
  that it gives. Present lines that follow one another in the same minute make one roll call, so a
  long list can be split. A roll call that gives no member changes no member's attendance, and none
  removes anyone on the Others line. Each member that it takes out of the room gets one query,
  asking whether a departure was missed. Those who were already present get none.
- **"All" and "all except" never bring in a member who is on an Apologies line** anywhere in the
  notes. She comes in only by name: by arriving, or by being listed on a Present line. While she is
  in the room, "all" keeps her there.
- **An interest in an item, declared or stood aside for, is also an interest in each of its parts.**
  A part's number is the item's, followed by an opening bracket (round or square), a stop, or (after
  a digit) a letter. So 4a, 4(b), 4.1 and 4a(i) are parts of 4, and the last is also part of 4a. But
  40 isn't part of 4, nor 4.10 of 4.1, and an interest in 4a reaches neither 4 nor 4b. Each part has
  its own minutes and paragraph, which gives the member one sentence. An item isn't said to be
  "never called" if one of its parts is called.
- **One line that both declares an interest and leaves is standing aside,** for the items that it
  names, or else the current one. On separate lines it stays a declaration. But if a member who has
  declared an interest in an item, and hasn't stood aside for it, then has a line saying that they
  leave during it, that line is queried.
- **An interest's reason, after the colon, is never acted on.** A line that declares an interest or
  stands aside, and doesn't leave before its colon, gets one query if its reason has "leaves",
  "left", "withdraws" or "withdrew" as a whole word, in capitals or not. That is the whole rule: it
  may query an innocent "left", as in "left-hand plot", and it misses other wording, such as "goes
  out".
- **A speech is never acted on either.** It's queried if its first word is "leaves", "left",
  "withdraws", "withdrew", "arrives", "arrived", "returns" or "returned", in capitals or not. That
  is the whole rule: it queries an innocent "Leaves block the drain", and it misses other wording,
  such as "Cole: has left". It also misses a deed after a missed line break, as in "Ash: Thanks.
  18:02 Cole leaves". A motion's words aren't searched for those, but are queried if they speak of
  standing aside.
- **The minutes say "did not stand aside" of a member only if they list that member as present
  throughout.** Of any other member who only declared, they say "was out of the room", or "was in
  the room" with the times. Such a member still hasn't stood aside, so stays in the paragraph's
  lists, and counts whenever they're in the room. Someone on the Others line who only declared "did
  not stand aside", wherever they were. If they stood aside, the minutes don't say where they were.
- **After a name that a Present line gives as present, brackets may hold only that person's role**
  from the Members or Others line. Anything else makes the line unreadable: a later arrival or a
  departure needs a timed line of its own. Brackets after any other name, as after "all except" or
  on an Apologies line, aren't checked or acted on. The exception is a speech that's only a name and
  a colon, where they too may hold only the role.
- **A name typed with Mr, Mrs or Ms never finds someone who is listed with a different one of those
  three,** even by their role. So "Mrs Fox arrives" can't bring in Mr Jo Fox.
- **A Members line is read as it's written, but is queried where it may invent a member.** That's
  where a whole name is Chair, Vice Chair, Vice-Chair, Chairman, Mayor, Deputy Mayor, Clerk,
  Secretary or Treasurer, in capitals or not; where the line has both commas and semicolons outside
  brackets; or where a name repeats an earlier member's but for titles, unless Mr, Mrs and Ms tell
  them apart. Other slips, such as "Town Clerk" or "the Chair" for a name, aren't noticed.
- **A name ends with its brackets.** If it goes on after them, or never closes them, its timed line
  is unreadable, as "all except Cole (unwell) Dale" is. On a Members or Others line it's taken as
  one person, and listed to be checked.

### Items and decisions

- **A number that's called again is the same item,** which keeps the first title that it was given.
  The line is queried if it gives another, ignoring capitals, spacing and a last full stop. It isn't
  if it gives no title, or says that the item is resumed or continued, as "Item 1 resumed: after the
  visit", "Item 1: continued" and "Item 1: Kiosk (continued)" do for the kiosk.
- **A line that says that an entry is resumed or continued gives it no title,** if it has been called
  before. A later plain line may still give it one. After the colon, a line says so only if "resume",
  "resumes", "resumed" or "continued" is alone or set apart by punctuation, as in "Kiosk (continued)".
  So "Continued funding" and "Works resumed" are titles.
- **Motions, amendments and votes outside any item are minuted after the items,** under "Outside any
  item", with their flags. The section is left out when there are none. Their lines are still
  queried, since nobody is taken to have stood aside for them. A speech outside any item isn't
  queried for that.
- **The first seconder stands,** whoever that is. A later seconding is queried, and so is one by the
  mover, or one with no open question.
- **A casting vote when there's no tie decides nothing,** and is queried.

### Item numbers

These hold wherever a line gives an item's number.

- **Characters that can't be seen are ignored,** and every kind of dash, including a minus sign, is
  the same dash. The unseen ones are Unicode's ignorable, format and control characters. A space of
  any width is a space, and a line break still ends the line.
- **A number begins with a digit, and may hold only letters, digits, paired brackets (round or
  square), slashes, dashes and single stops.** Anything else makes the line unreadable, as in "Item
  5&6", "Item 5,6" and "Item 5)". In a list a comma separates numbers, so "stands aside for item
  5,6" is for both.
- **A range after "items" is unreadable on any line,** as in "stands aside for items 5-7".
- **"Item 5/6" and "Item 5-6" are numbers of their own,** since some councils number an item 27/014.
  But each line that calls such a number gets one query, naming the members, if any stood aside for a
  number on either side of a slash or a dash, and not for this entry. An interest reaches an item's
  parts, so "Item 4/5a" is queried if a member stood aside for item 5.

That is the whole rule, and it has these limits:

- Numbers that differ in any other way but capitals are different items. So 4a and 4(a) are two, and
  so are 4 and 04. Standing aside for one doesn't reach the other, and calling both isn't queried.
- "Item 5-7" isn't queried for an interest in item 6, nor "Item 5to7" for one in item 7.
- An interest that's only declared isn't queried so, and nor is one of someone on the Others line.
- "Stands aside for item 5/6" is for neither 5 nor 6. It's queried only if 5/6 is never called.

### Items taken together

    18:00 Items 5 and 6: The mill
    18:20 Items 7, 8 and 9a

- **They make one entry:** one place on the agenda, one bar on the timeline and one paragraph. It's
  headed "Items 5 and 6: The mill", and the title is optional. What's said here of an item's time,
  attendance, motions and title holds for such an entry too.
- **The same numbers, in any order, continue that entry,** which keeps the order and the title that
  it was first given. If item 5 is also called alone, or with other numbers, that's another entry.
  Time, speeches and motions go under the entry in which they happened.
- **"Items 5 and 6 resumed", "Items 5 and 6 end" and "Item ends" work as for one item.** A line that
  ends only some of the numbers, or others as well, ends nothing and is queried.
- **An interest in any one of the items is an interest in the whole entry,** since there's one debate
  and one vote. So a member who stood aside for item 5 isn't counted in items 5 and 6, nor in items
  5a and 6. She is still counted if item 6 is called without it.
- **An interest that names no item is in each of those under way.** So a member who just "stands
  aside" during items 5 and 6 isn't counted in either, wherever else it's called.
- **The line is unreadable** if it has fewer than two numbers, a number twice, a range such as "5 to
  7" or "5-7", or anything else that isn't a number. So is "Item 5 and 6".

### Recorded votes

    18:05 Recorded vote: for Ash, Birch and Cole; against Dale; abstaining Elm

- **Semicolons separate the sides,** which are "for", "against" and "abstaining", in any order. A
  side may be left out, or say "none". The line may end "; casting vote for" or "; casting vote
  against". Names are found as on a Present line, and brackets may hold only a role.
- **The whole line is unreadable** if it names nobody, gives a person or a side twice, has names with
  no side, or has a name that can't be found.
- **It's a vote like any other,** whose count is the people named. Every rule, flag and query on
  votes applies. Being named brings nobody into the room.
- **It's also flagged if anyone named wasn't eligible at that moment,** even to abstain, and even when
  the numbers fit. After any other reasons, the flag says of each such person the first that applies
  of "is not a member", "had stood aside" and "was not in the room". The result stands, but the flag
  ends with a recount of the eligible members' ballots. A casting vote on the line decides a tied
  recount.
- **The minutes and the selected item give the names after the result,** under For, Against,
  Abstaining and Did not vote, which is exactly the eligible members who weren't named. An empty list
  is left out. Here and in flags, people have their whole names, in the order of the Members line and
  then the Others line.
- **The chamber shows each member's ballot on their seat:** a tick, a cross or a dash. The seat is
  square if they weren't entitled to it.
- **The voting record** ends the Minutes screen, if there's a recorded vote. It has a row for each
  member, and a column for each recorded vote. A cell says "For", "Against" or "Abstained", with "(not
  entitled)" where that's so, or else the first that applies of "Stood aside", "Absent" and "Did not
  vote". It prints with the minutes, six votes to a table, and downloads as a CSV file. It isn't in
  the minutes' text.

## The rules that it keeps

These are proved of the notes once they've been read. [plain.stet](site/src/rules/plain.stet) says
briefly what the notes mean. Items that are taken together count as one item here.

**The proofs cover what the page works out. How it's worded, laid out and drawn is only tested,** on
the screen and in the minutes that you copy or download.

Who is counted:

- **A member who stood aside for an item never counts toward its quorum.** The eligible members are
  exactly those who are present and haven't stood aside. That holds for the whole item and its parts:
  before she says so, after it's resumed, and when it's taken with others. If she names no item, it
  holds for each one under way.
- **4a, 4(b) and 4.1 are parts of item 4, and 40 isn't.** Where the 4 is followed by a capital, or
  by a character such as é or –, the rule is only tested.
- **Straight after a roll call, the members present are exactly those that it gives.** One that gives
  no member takes nobody out, and none takes out anyone on the Others line.
- **A member who sent apologies counts only if she has come in by name,** and hasn't left since.
  "All" gives every member who sent none, unless it excepts them.

Votes and motions:

- **A vote with more ballots than eligible members present is always flagged.** So is one with no
  quorum, and one that names someone who wasn't eligible. No other vote is. It's proved that each is
  listed under "To check", with its line. Its flag in the minutes is only tested.
- **A recorded vote's flag names everyone who voted and wasn't eligible, and nobody else,** each for
  the first reason that applies. Its recount is of exactly the eligible members' ballots, and keeps
  the casting vote.
- **Everyone named in a recorded vote is listed on their own side.** "Did not vote" is exactly the
  eligible members who weren't named. The seats and the voting record are only tested.
- **A vote is carried with more for than against, and lost with fewer.** A casting vote decides only
  a tie.
- **An amendment belongs to the latest motion or amendment still open in its item,** if there is one.
  Showing it there on the screen is only tested.
- **In the minutes that you copy or download, every amendment is under what it amends.** That's the
  nearest entry above it that's indented less, and no motion is indented. This is proved of the order
  of an item's entries, and of how many steps in each is. Turning the steps into spaces, putting the
  items' entries together, and keeping to the screen's order are only tested.
- **A vote or a withdrawal settles just that latest one,** and nothing else settles any. So no motion
  is settled before its amendments. Each keeps its mover and item, and its first seconder stands.
- **Every motion, amendment and vote that was read has an entry for the minutes' text,** inside an
  item or not. It's only tested that the entry is under the right heading, and that two which read
  alike both appear.

Items and their paragraphs:

- **An interrupted item totals only its own minutes, without recesses.** No minute is counted for two
  items. The "from" and "to" times, and the speaking times, are only tested.
- **Every item that's called is on the agenda once.** Items taken together have one entry in whatever
  order their numbers are typed, and it keeps the first order. An ending that gives numbers ends it
  only if they're exactly its own. Its title, and that it has one paragraph, are only tested.
- **Each member is in the right one of a paragraph's lists,** or in none if they stood aside. It's
  Present throughout if they were there whenever attendance was taken, and Present for part if only
  sometimes. If never, it's Apologies if they sent any, and otherwise Absent.
- **A paragraph's figures are the fewest and the most who were eligible** when attendance was taken.
  It says that the quorum was "met throughout" exactly when they never fell short, and otherwise "not
  met", if a quorum was given.

A paragraph's sentences on interests are only tested. That includes the rule that it never says "did
not stand aside" of a member who wasn't present throughout.

The chamber:

- **After an edit, the moment that's found for the chamber is one at the time that it had.** It's lost
  only if the meeting no longer has that time. Keeping the same note within a minute is only tested,
  and so is drawing the time, seats, count, note and flag from that one moment.

### From text to notes

Reading is proved a stage at a time. **It's only tested that a whole line gives the notes that its
words call for.** That takes in cutting it into times, words, names and item numbers, joining the
stages up, and accepting a sound line. The lines with no time, such as Quorum and Members, are only
tested too. These parts are proved:

- **No timed line is lost.** Each gives at least one note, at its time of day. One that can't be read
  is listed to be checked.
- **Notes are in order of time,** and the lines of one minute stay in the order written. Which day a
  time is on, and the order of the deeds within a line, are only tested.
- **A Vote line is read whole or refused.** "7 for", "3 against" and "1 abstaining", either way round,
  and "7-3-1" give each number to its side, and no ballot is dropped. A "unanimous" vote has none
  against. Other forms, such as "in favour", "7-3", "agreed" and a casting vote, are only tested.
- **A Recorded vote line gives one vote and nothing else.** Everyone named has one ballot, on the side
  given, and the count is of just those. Its casting vote, its brackets, and refusing a side or a
  name that's given twice are only tested.
- **An Items line's list is read whole or refused.** It has two numbers or more, and none twice.
  Refusing a range, or anything else that isn't a number, is only tested. So is ignoring what can't
  be seen, and which characters are dashes.
- **A name is never a guess between two people.** It gives the person whose whole name it is, or else
  the only one whose name has all its words or whose role it is. It never gives someone listed with a
  different Mr, Mrs or Ms. Everyone can be found by their whole name, which nobody else has. Setting
  aside capitals, stops and titles is only tested.
- **A line of deeds has nobody arrive, leave, declare or stand aside unless it names them and says
  so.** If it stands aside, or both declares and leaves, everyone named stands aside for every item
  named. That each arrival, departure or other deed on it is noted is only tested.
- **A speech is never taken for a step of the meeting,** such as a close, a recess or a withdrawal,
  because of the speaker's name. But a name that ends with a deed, such as Jo Left, is read as one.
- **An interest's reason never changes who is counted.**

A departure counts **only if it's before the colon.** After the colon it takes nobody out of the
room, so the minutes can still say "did not stand aside" or "remained in the room". A reason or a
speech is then queried only for the words that are given under "Who is counted".

### Only tested, or checked as it runs

[drawn.tests](site/src/tests/models/drawn.tests) generates meetings of two to six members and up to 60
lines, with a quorum, roll calls, apologies, interests, items and their parts, items taken together,
recorded votes, many forms of time, name and vote, and lines that were added late. Models that share
no code with the page say what each line means, which votes are flagged in the checks and the minutes,
which secondings and casting votes are queried, each paragraph and decision word for word, each cell
of the voting record, and how long each person spoke.

The other queries, saving, and everything that's drawn are only tested too. Page tests measure the
drawing against its own axis. They also measure the chamber's flags, lists and notes against their
places, in windows from 320 to 1440 wide, the speaking times in windows from 290 to 1920 wide, and
the seats and voting record of a council of 60. The tests' scroll bars take up no room, so the
speaking times were also measured by hand with ones that do. Printing is tested with the page's print
styles at the width of A4, and hasn't been tried on paper.

The proofs are about calls that return. It isn't proved that the page never panics: an index or a
sum that the compiler can't show to be safe is checked as it runs.

## What was decided where the brief is silent

- Standing aside covers the whole item. So noting it late can flag an earlier vote in that item.
  Declaring an interest without standing aside keeps the member's vote. Leaving in one of the item's
  recesses counts as leaving during it, and is queried. Only what's before a line's colon is acted
  on, so "and leaves" has to go there. So does the item: an interest that names none there is
  queried if its reason has "item" in it.
- Abstentions are ballots. A chair's casting vote isn't, and decides only a tie. A vote with no
  count, such as "agreed", is checked only for a quorum. A "unanimous" vote may have abstentions.
- Times are whole minutes, and notes in the same minute count in the order written. A meeting can
  pass midnight, and can run for up to 20 hours from its first line. A line that's out of order is
  put in its place, and queried.
- A split roll call gives everyone that any of its lines gives, so a list of exceptions has to be on
  one line. It takes members out at its last line, which is where they're queried. A Present line
  that can't be read gives nobody, but is still part of its roll call. Any other kind of timed line
  ends the roll call, even an Apologies line.
- If "all except" leaves only members who sent apologies and aren't in the room, it gives no member,
  and so takes nobody out.
- An item's attendance is taken whenever time passes in it, and at each vote, speech, motion or
  amendment, but never in a recess. So leaving and returning within a minute, with no such business
  between, isn't an absence. An item with no time and no business has it taken at its end. A vote
  in a recess is still judged and flagged, but has no bearing on "throughout".
- Where Mr, Mrs and Ms don't rule someone out, a title is ignored unless a name is typed just as
  it's listed. So "Mrs Cole" finds Cy Cole if there's no other Cole whom it could mean. Only the
  first of the three in a name counts, so "Mr MS Patel" is a Mr.
- If someone is called Close, "Close: I object" is unreadable. Write "Close speaks:" or "Meeting
  close:". The same goes for Break, Note and the meeting's other steps. With no words after it,
  "Close" closes the meeting.
- A surname that's a deed is read as one, with nothing to check. So "Jo Left: hello" has Jo leave.
- A speech runs until the next speech or piece of business, or until the speaker leaves, finishes or
  is taken out by a roll call. Moving a motion or an amendment is a speech.
- An item's number can't end with a comma, a stop, a semicolon or a dash, or have a word for resuming
  or ending in it. So "Item 4, resumed" and "Item 4(resumed)" are unreadable, and don't begin another
  item. Resuming an item that wasn't called before does begin one, and is queried.
- After "items", a number's first dash makes a range unless it's after a digit and before something
  else, as in 4-b. Dashes in a row count as one. So "Items 5a-c and 6" and "Items 5--7 and 9" are
  unreadable. "Item 5 resumed" is queried if 5 has only been called with others. The Notes screen
  counts "Items 5 and 6" as two items, and a narrow bar leaves out the word "Items".
- All of a line's deeds happen at its time. So "Cole leaves and returns for item 2" is unreadable.
- A colon can't come before a deed. "Cole: leaves", "Cole: leaves: ill" and "Item 4: adjourned" are
  unreadable. Other wording is a speech, so "Cole: leaves the meeting" is only queried.
- In a recorded vote, a side with nothing after it is unreadable, and so is a casting vote anywhere
  but at the end. "None" always means nobody, and "all" isn't a name. Someone on the Others line who
  votes is in the minutes and the flag, but has no seat, and no row in the voting record.
- A vote decides the latest question that's still open in its item. All the time outside the items
  counts as one item for this, so a vote after item 1 can decide a motion from before it.
- The browser keeps one meeting of your own, so download it before you start the next. A browser
  that's killed may lose the last minute of typing.

## Known limits

These can lose notes or mislead, and nothing warns of them.

- Setting the quorum erases the rest of its line. Keep the quorum on a line of its own.
- Ctrl+Z doesn't undo a paste that has a soft return, or any edit from before you changed screen or
  set the quorum. Download the notes before you paste over any.
- "Cole amends on item 2" ignores the item that it names, as do moving, seconding, speaking and
  leaving. Call the item first. If items are taken together, name the one that you mean after the
  colon, and settle each motion before the next is moved.
- The copied and downloaded minutes don't warn of unreadable lines, and the Minutes screen doesn't
  warn of most queries. Go through the things to check before you copy.
- On the timeline, a minute's third vote covers its first, and an item of under a minute may have no
  bar in sight. Find them in the agenda or the minutes.
- Numbers lose their capitals, so 27/0123/FUL becomes 27/0123/ful. Put such a reference in the title.
- "Item 6(end)" begins a new item, and "Item 6(amended)" is unreadable. Write "Item 6 ends", and put
  "amended" in the title.
- "Withdrawn: Birch's amendment" withdraws the latest question, whoever moved it. Settle the later
  ones first.
- A line that begins with # is skipped, even if it has a time. Take the # off a line that should count.

These can count the wrong members, or minute the wrong thing.

- A deed after a colon or in brackets is often not even queried, as in "Cole: has left", "Cole (stands
  aside) leaves" and "Ash: Thanks. 18:02 Cole leaves". Give each deed its own line, before the colon.
- An interest that's noted in the minute before its item is called goes to the item before. Always
  name the item, on a line that's about no other.
- "Apologies: Dale", for a member who goes early, keeps her out of "all" from the start. Write "Dale
  leaves".
- 4a and 4(a) are two items, and so are 4 and 04, so standing aside for one doesn't reach the other.
  Type a number the same way each time.
- "Item 5-7" isn't queried for an interest in item 6, nor "Item 5to7" for one in item 7. Write "Items
  5, 6 and 7".
- "Members: Ann Ash, the Chair, Bo Birch, MBE" is four members. Put roles and honours in brackets.
- A surname that's a deed is read as one, so "Jo Left: hello" has Jo leave. Write "Jo: hello".
- A casting vote decides a tie even if the chair has stood aside or left. Check the chamber at that vote.
- A motion that nobody seconds stays open, so a later vote can carry it. Close it with "Withdrawn".
- "Recess: ends" doesn't end a recess, and "Closed: to the public" closes the meeting. Write "Resume"
  for the first, and a Note line for the second.
- Seconding isn't a speech, so its time goes to the speaker before. Add a "Birch speaks" line.
- The minutes don't say that a vote was unanimous, which of the items taken together an interest was
  in, or that an item was deferred without being called. Two recorded votes in one minute and item
  have the same heading in the voting record. Mend these in your copy.

These are smaller.

- Notes that are pasted over an invented meeting are marked as invented. Use "Paste your notes".
- A true gap of over three hours leaves a warning on the minutes, even in print. Put a Note line in it.
- Besides flags, only 50 things to check are listed, and none can be dismissed. Reword the innocent
  lines to see the rest.
- Selecting an item fails if some 200 of its amendments are open at once. Settle each as it's decided.

## The code

In site/src, `rules/` has the proved rules, `reading/` turns text into notes, and `report/` writes
paragraphs and queries. None of those has a var or a view. `state/` is what the page remembers, and
`timeline/`, `panels/` and `screens/` draw it.

It uses Stet's look, icons, data table, tree, panes, code field, gestures, uploads, tabs, menus,
dialogs, floating panels, toasts, tooltips and shortcuts. Three parts that might have fitted were
left out. The menus' Popover opens beside its button, where "… more" would cover a vote's flag.
extra/zoomable magnifies a picture both ways, where a timeline stretches only time and lays its
labels out again. widgets/range_slider has two thumbs in whole steps, where the overview strip's
window is dragged as a whole and follows a pinch smoothly.
