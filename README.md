# Committee Meeting Timeline

This page is for a committee clerk who has to say who was present for what. You paste in your timed
notes of a meeting. It lays them out by agenda item, motion and speaker, checks each vote against who
was entitled to take part, and writes the attendance and decisions for your minutes. It has no
server, and the notes stay in your browser.

## Starting it

The page is written in Stet, whose pages are experimental, and it has only been tried in Chromium.
You need Stet, and Node 22.15 or later.

    stet run --watch    # serves the page at http://127.0.0.1:8080
    stet prove          # proves the claims
    stet test           # runs the tests, some of them in Chromium

## From notes to minutes

The page opens on an invented six-hour council. Press "Paste your notes", and paste these:

    Quorum: 2
    Members: Ann Ash (Chair), Bo Birch, Cy Cole
    18:00 Present: all
    18:00 Item 1: The kiosk
    18:01 Cole stands aside: he owns it
    18:02 Ash moves: That we paint it.
    18:05 Birch amends: Add "green".
    18:07 Vote: 2 for, 0 against
    18:08 Vote: 3 for
    18:10 Close

Beside the notes are a guide to the page's phrases, and a list of things to check. A vote that can't
be right is *flagged* there. A line that the page doesn't understand is *unreadable*, and is listed
but not acted on. A line that may not say what you meant is *queried*, and still counts as written.
Here the second vote is flagged, since only two members could take part.

Now open the Minutes screen and press "Copy the minutes". You get this, with the paragraph on one line:

    Item 1: The kiosk

    Item 1 (The kiosk) was considered from 18:00 to 18:10, for 10 minutes. Present throughout: Ann
    Ash and Bo Birch. Cy Cole stood aside (he owns it), remained in the room, and was not counted
    toward the quorum. 2 members were eligible to vote, and the quorum of 2 was met throughout. The
    vote at 18:08 is flagged. 3 ballots from 2 eligible members present.

    Motion by Ann Ash: That we paint it.
    Carried: 3 for, 0 against. Flagged. 3 ballots from 2 eligible members present.

        Amendment by Bo Birch: Add "green".
        Carried: 2 for, 0 against.

You can also download or print the minutes, and open your notes from a text file. The browser keeps
only one meeting of your own, so download its notes before you start the next. A browser that's
killed may lose the last minute of typing.

On the Timeline screen, select an item for its speaking times and its paragraph, or zoom in to read
the notes themselves. Press `?` for the keys. Point anywhere to see the chamber at that moment, and
click to stay there. The chamber always shows a flag whole, and "… more" opens a long list or note.
It starts at the first flagged vote, if there is one.

## What is proved, and what is only tested

In this file, a statement in bold is proved for every meeting. Every other rule is only tested.
These three are the ones that the page exists for:

- **A member who stood aside for an item never counts toward its quorum. The eligible members are
  exactly those who are present and haven't stood aside.**
- **A vote with more ballots than eligible members present is always flagged. So is one with no
  quorum, and one that names someone who wasn't eligible. No other vote is. Each is among the things
  to check, with its line.**
- **An interrupted item totals only its own minutes, without recesses. No minute counts for two items.**

The proofs cover what the page works out, and [plain.stet](site/src/rules/plain.stet) says briefly
what they take the notes to mean. They leave out three things.

- Reading is proved only a stage at a time. It's only tested that a whole line gives the notes that
  its words call for. That takes in cutting it into times, names and numbers, joining the stages up,
  accepting a sound line, and the lines with no time, such as Quorum and Members.
- Wording, layout, drawing and saving are only tested, on the screen and in the copied minutes. That
  includes a flag in the minutes, an item's "from" and "to" times, and the speaking times.
- It isn't proved that the page never panics. The proofs are about calls that return, and an index or
  a sum that the compiler can't show to be safe is checked as it runs.

The tests generate meetings of up to six members and 60 lines, and compare the page's notes, flags,
paragraphs, decisions, voting record and speaking times with models that share no code with it. Page
tests measure the drawing against its own axis, the chamber in windows from 320 to 1440 wide, the
speaking times from 290 to 1920, and a council of 60. Their scroll bars take up no room, so the
speaking times were also measured by hand. Printing is tested at the width of A4, but not on paper.

## The rules

### Lines

- **No timed line is lost. Each gives at least one note at its time of day, and one that can't be read
  is listed.** A line that begins with # isn't a timed line.
- **Notes are in order of time, and the lines of one minute stay in the order written.** A line that's
  out of order is queried. Times are whole minutes. A meeting can pass midnight, and can run for up to
  20 hours from its first line.
- A word processor's soft return or page break ends a line, as Enter does.
- **A line of deeds has nobody arrive, leave, declare or stand aside unless it names them and says
  so.** All its deeds happen at its time, so "Cole leaves and returns for item 2" is unreadable. They
  share its items and its words.

### Names

- **A name is never a guess between two people. It gives the person whose whole name it is, or else
  the only one whose name has all its words or whose role it is. Everyone can be found by their whole
  name, which nobody else has.** Capitals and stops are ignored.
- **A name with Mr, Mrs or Ms never gives someone who is listed with a different one of the three.**
  Only the first of them counts, so "Mr MS Patel" is a Mr. Otherwise a title is ignored, unless the
  name is typed just as it's listed. So "Mrs Cole" finds Cy Cole if it could mean no other Cole.
- A name ends with its brackets. If it goes on after them, or never closes them, a timed line is
  unreadable. On a Members or Others line it's taken as one person, and listed to be checked.
- Brackets may hold only that person's role after a name that's given as present, that's in a recorded
  vote, or that stands alone before a speech. Anything else makes the line unreadable. Other brackets,
  as after "all except" or on an Apologies line, aren't checked or acted on.
- A Members line is queried in three cases where it may invent a member. A whole name is Chair, Vice
  Chair, Vice-Chair, Chairman, Mayor, Deputy Mayor, Clerk, Secretary or Treasurer. Or the line has
  both commas and semicolons outside brackets. Or a name repeats an earlier member's but for titles,
  and Mr, Mrs and Ms don't tell them apart.

### Roll calls

- A Present line is a roll call. Those that follow one another in the same minute make one, which
  gives everyone that any of them gives, so a list of exceptions has to be on one line. An unreadable
  Present line gives nobody, but is still part of it. Any other timed line ends it, even Apologies.
- **Straight after a roll call, the members present are exactly those that it gives. But one that
  gives no member takes nobody out, and none takes out anyone on the Others line.** Each member that
  it takes out gets one query, at its last line.
- **"All" gives every member who sent no apologies, unless it excepts them. A member who is on an
  Apologies line anywhere counts only if she has come in by name, and hasn't left since.** She does
  that by arriving, or by being listed as present, and "all" then keeps her there.

### Interests

- A member who only declares an interest keeps her vote. **Standing aside covers the whole item, even
  before she says so and after it's resumed.** So noting it late can flag an earlier vote.
- An interest is in the items that it names, or else in each one under way. It reaches their parts,
  and whatever is taken together with them. **That always holds for standing aside.** So a member who
  stood aside for item 5 isn't counted in items 5a and 6, but is if item 6 is called without it.
- A part's number is its item's, followed by an opening bracket, a stop, or a letter after a digit.
  **So 4a, 4(b), 4.1 and 4a(i) are parts of 4, but 40 isn't, and 4.10 is no part of 4.1.** An interest
  in 4a reaches neither 4 nor 4b. An interest is queried if neither its item nor a part is ever called.
- **If one line stands aside, or both declares and leaves, everyone named stands aside for every item
  named.** Declaring and leaving on separate lines stays a declaration. The leaving is then queried if
  it's during that item or one of its recesses, unless the member stood aside.

### After the colon

- A deed counts only before the colon. **An interest's reason never changes who is counted,** and nor
  do the words of a speech or a motion. They're searched only for the following, in capitals or not,
  and an innocent match is queried too.
- Any line's words, even a motion's, are queried for "stand aside", "stands aside", "standing aside"
  or "stood aside". They aren't if whoever declares, speaks or leaves there has stood aside, or if the
  line itself stands aside.
- A reason gets one query for "leaves", "left", "withdraws" or "withdrew" as a whole word, unless the
  line leaves before its colon. It's queried for "item" if the line names none before its colon.
- A speech is queried if its first word is one of those four for leaving, or is "arrives", "arrived",
  "returns" or "returned".
- A colon straight before a deed makes the line unreadable, as in "Cole: leaves", "Cole: leaves: ill"
  and "Item 4: adjourned". But "Cole: leaves the meeting" is a speech.

### Item numbers

- A number begins with a digit, and may hold only letters, digits, paired round or square brackets,
  slashes, dashes and single stops. It can't end with a stop or a dash. Anything else makes the line
  unreadable, as in "Item 5&6", "Item 5,6" and "Item 4, resumed". In a list a comma separates numbers,
  so "stands aside for item 5,6" is for both.
- A number can't hold a word that resumes or ends one item, even inside a longer word. On an Items line
  it can't hold "resume" or "end" as a whole word either.
- Capitals are ignored, and so are characters that can't be seen, which are Unicode's ignorable,
  format and control characters. A space of any width is a space, and every dash or minus sign is the
  same dash. Numbers that differ in any other way are different items.
- A range after "items" is unreadable on any line, as "5 to 7", "5-7" and "5a-c" are. A number's first
  dash makes a range unless it's after a digit and before something else, as in 4-b. Dashes in a row
  count as one.
- After "item", 5/6 and 5-6 are numbers of their own, since some councils number an item 27/014. So
  standing aside for item 5/6 is for neither 5 nor 6. Each call of such a number gets one query, if
  any members stood aside for a number on either side of a slash or a dash and not for this one. It
  names them. A side may be a part, so standing aside for item 5 has "Item 4/5a" queried.

### Items together

- "Items 5 and 6: The mill" makes one *entry*, which is one place on the agenda, with one bar and one
  paragraph. What this file says of an item holds for such an entry too. The title is optional. The
  Notes screen counts it as two items, and a narrow bar leaves out the word "Items".
- **The list is read whole or refused. It has two numbers or more, and none twice.** Anything in it
  that isn't a number makes it unreadable. "Item 5 and 6" is unreadable too.
- If item 5 is also called alone, or with other numbers, that's another entry. Time, speeches and
  motions go under the entry in which they happened.

### Resuming

- **Every item that's called is on the agenda once. The same numbers in any order are the same entry,
  which keeps its first order.** So calling a number again is enough to resume it.
- "Resumes", "resumed" or "continued" may follow an item's number, and "ends", "ended", "adjourned" or
  "deferred" ends it. Only several items can "resume" or "end".
- "Item ends" ends whatever is under way. **An ending that gives numbers ends an entry only if they're
  exactly its own.** With other numbers it's queried.
- A line *states* that it resumes if it's like "Item 1 resumed: after tea" or "Item 1: continued". It
  only *mentions* resuming if punctuation sets the word apart after the colon, as in "Item 1: Roof
  (continued)", or if it's "Item 1: resume". "Continued funding" and "Works resumed" do neither.
- A line that states it, for an entry that wasn't called before, begins that entry and is queried.
  That includes "Item 5 resumed" when 5 has only been called with others.

### Item titles

- An item keeps the first title that it's given. Once it has been called, a line that states or
  mentions resuming gives it none, though a later plain line may.
- A line that gives another title is queried, unless it states that it resumes. Capitals, spacing, a
  last full stop and an added "resumes", "resumed" or "continued" don't make another title.

### Speeches

- A speech runs until the next speech or piece of business, or until the speaker leaves, finishes or
  is taken out by a roll call. An item's ending stops it, even if it ends no item. Moving a motion or
  an amendment is a speech. A speech isn't queried for being outside any item.
- **A speech is never taken for a step of the meeting because of the speaker's name.** If someone is
  called Close, "Close: I object" is unreadable, so write "Close speaks:" or "Meeting close:". The same
  goes for Break, Note and the other steps. With no words after it, "Close" closes the meeting.

### Decisions

- A *question* is a motion or an amendment. **An amendment belongs to the latest question still open
  in its item, if there is one. A vote or a withdrawal settles just that latest one, and nothing else
  settles any. So no motion is settled before its amendments.** All the time outside the items counts
  as one item for this.
- **Each question keeps its mover and its item, and its first seconder stands.** A later seconding is
  queried, and so is one by the mover, or one with no open question.
- **A Vote line is read whole or refused, and no ballot is dropped. "7 for", "3 against" and "1
  abstaining", either way round, and "7-3-1" give each number to its side. A "unanimous" vote has none
  against,** but may have abstentions. "In favour", "7-3" and "agreed" are read too.
- **A vote is carried with more for than against, and lost with fewer. A casting vote decides only a
  tie,** and is queried if there's none. Abstentions are ballots, and a casting vote isn't. A vote
  with no count is checked only for a quorum.
- **Every question and vote that was read is among the pieces of the minutes' text.** It's only tested
  that each is under the right heading, and that two which read alike both appear. Any that are
  outside the items are queried, and come last, with their flags, under "Outside any item".
- **In an item's outline, every amendment is under what it amends, which is the nearest row above it
  that's indented less. No motion is indented.** The screen and the minutes' text are both drawn from
  that outline.

### Recorded votes

    18:05 Recorded vote: for Ash, Birch and Cole; against Dale; abstaining Elm

- Semicolons separate the sides, in any order. A side may be left out, or say "none", which always
  means nobody. The line may end "; casting vote for" or "; casting vote against".
- The line is unreadable if it names nobody, gives a person or a side twice, has names with no side or
  a side with nothing after it, has a casting vote before the end, or has a name that can't be found.
  "All" isn't a name.
- **The line gives one vote and nothing else, so it brings nobody into the room. Everyone named has one
  ballot, on the side given, and the count is of just those.** Every other rule on votes applies.
- **Its flag names everyone who voted and wasn't eligible, even to abstain, and nobody else. Each gets
  the first reason that applies,** of "is not a member", "had stood aside" and "was not in the room".
  These follow any other reasons. The result stands, but the flag ends with a recount. **That's of
  exactly the eligible members' ballots, and keeps the casting vote.**
- The minutes and the selected item give the names after the result. **Everyone named is listed on
  their own side, and "Did not vote" is exactly the eligible members who weren't named.** An empty
  list is left out. Here and in flags, whole names are in the order of the Members and Others lines.
- The chamber shows each ballot on its member's seat, as a tick, a cross or a dash. The seat is square
  if they weren't entitled to it. Someone on the Others line has no seat.

### Voting record

- If any vote was recorded, the Minutes screen ends with a table that has a row for each member and a
  column for each such vote. A cell says "For", "Against" or "Abstained", with "(not entitled)" where
  that's so, or else the first that applies of "Stood aside", "Absent" and "Did not vote".
- It prints six votes to a table, and downloads as a CSV file. It isn't in the minutes' text.

### Paragraphs

- **An item's attendance is taken whenever time passes in it, and at each vote, speech or question, but
  never in a recess. If none of those happens, it's taken at the item's end.** So leaving and returning
  within a minute, with no business between, isn't an absence. A vote in a recess is still judged.
- **Each member is in the right one of the paragraph's lists, or in none if they stood aside. It's
  Present throughout if they were there whenever attendance was taken, and Present for part if only
  sometimes. If never, it's Apologies if they sent any, and otherwise Absent.**
- **Its figures are the fewest and the most who were eligible when attendance was taken. If a quorum was
  given, it's "met throughout" exactly when they never fell short, and otherwise "not met".**
- Each part of an item has its own minutes and paragraph. Someone with an interest gets one sentence.
  A member who only declared stays in the lists, and "did not stand aside" only if she was present
  throughout. Otherwise she "was out of the room", or "was in the room" at the times given.
- The paragraph never says where someone on the Others line was. If they only declared, they "did not
  stand aside".

### Chamber edits

- Once you've seen the chamber, it stays put when the notes change. **The moment that's found for it is
  at the time that it had, and is lost only if the meeting no longer has that time.** It keeps the same
  line too, if that minute still has it. Opening another meeting or a file starts afresh.

## Known limits

These can lose notes or mislead.

- Setting the quorum erases the rest of its line. Keep the quorum on a line of its own.
- Ctrl+Z doesn't undo a paste that has a soft return, or any edit from before you changed screen or
  set the quorum. Download the notes before you paste over any.
- "Cole amends on item 2" ignores the item that it names, as do moving, seconding, speaking and
  leaving. Call the item first. If items are taken together, name the one that you mean after the
  colon, and settle each motion before the next is moved.
- The copied and downloaded minutes don't warn of unreadable lines, and the Minutes screen doesn't
  warn of most queries. Go through the things to check before you copy.
- On the timeline, a minute's third vote covers its first, and an item of under a minute may have no
  bar in sight. Find them in the agenda or the minutes.
- Numbers lose their capitals, so 27/0123/FUL becomes 27/0123/ful. Put such a reference in the title.
- "Item 6(end)" begins a new item, and "Item 6(amended)" is unreadable. Write "Item 6 ends", and put
  "amended" in the title.
- "Withdrawn: Birch's amendment" withdraws the latest question, whoever moved it. Settle the later
  ones first.
- A line that begins with # is skipped, even if it has a time. Take the # off a line that should count.

These can count the wrong members, or minute the wrong thing.

- A deed after a colon or in brackets is often not even queried, as in "Cole: has left", "Cole (stands
  aside) leaves" and "Ash: Thanks. 18:02 Cole leaves". Give each deed its own line, before the colon.
- An interest that's noted in the minute before its item is called goes to the item before. Always
  name the item, on a line that's about no other.
- "Apologies: Dale", for a member who goes early, keeps her out of "all" from the start. Write "Dale
  leaves".
- 4a and 4(a) are two items, and so are 4 and 04, so standing aside for one doesn't reach the other.
  Type a number the same way each time.
- "Item 5-7" isn't queried for an interest in item 6, nor "Item 5to7" for one in item 7. Write "Items
  5, 6 and 7".
- "Members: Ann Ash, the Chair, Bo Birch, MBE" is four members. Put roles and honours in brackets.
- A surname that's a deed is read as one, so "Jo Left: hello" has Jo leave. Write "Jo: hello".
- A casting vote decides a tie even if the chair has stood aside or left. Check the chamber at that vote.
- A motion that nobody seconds stays open, so a later vote can carry it. Close it with "Withdrawn".
- "Recess: ends" doesn't end a recess, and "Closed: to the public" closes the meeting. Write "Resume"
  for the first, and a Note line for the second.
- Seconding isn't a speech, so its time goes to the speaker before. Add a "Birch speaks" line.
- The minutes don't say that a vote was unanimous, which of the items taken together an interest was
  in, or that an item was deferred without being called. Two recorded votes in one minute and item
  have the same heading in the voting record. Mend these in your copy.

These are smaller.

- Notes that are pasted over an invented meeting are marked as invented. Use "Paste your notes".
- A true gap of over three hours leaves a warning on the minutes, even in print. Put a Note line in it.
- Besides flags, only 50 things to check are listed, and none can be dismissed. Reword the innocent
  lines to see the rest.
- Selecting an item fails if some 200 of its amendments are open at once. Settle each as it's decided.

## The code

It's all in site/src. The first three folders have no var and no view.

| Folder | What it does | Where to start |
|-|-|-|
| reading/ | Turns text into notes. | record.stet reads the whole text, and grammar.stet hands each timed line to its reader. numbers.stet and resuming.stet have the rules that they're named for. |
| rules/ | Works out attendance, time, questions and votes. | plain.stet says what the claims mean, and meeting.stet replays the notes. |
| report/ | Writes the minutes and the things to check. | minutes.stet and checks.stet do those. queries/all.stet lists the queries on a note, in order. |
| state/ | Holds what the page remembers. | desk.stet has the text, and findings.stet has all that follows from it. |
| screens/, timeline/, panels/ | Draw the page. | app.stet, beside them, chooses the screen. |
| tests/ | Follows whole meetings from their text. | helpers.tests has the steps that they share. |

Each heading under "The rules" has a file of that name in tests/, such as roll_calls.tests. Beside
those, flags.tests follows flagged votes, and checks.tests has the list of things to check as a whole.
tests/page/ has a file for each part of the page, so chamber_edits.tests is there, and app.tests tries
the page as a whole. tests/models/ has the shared generators and models, which must use none of the
page's code. Tests of a single module are beside it, as polls.tests is beside polls.stet.

The page uses Stet's look, icons, data table, tree, panes, code field, gestures, uploads, tabs, menus,
dialogs, floating panels, toasts, tooltips and shortcuts. Three parts that might have fitted were
left out. The menus' Popover opens beside its button, where "… more" would cover a vote's flag.
extra/zoomable magnifies a picture both ways, where a timeline stretches only time and lays its
labels out again. widgets/range_slider has two thumbs in whole steps, where the overview strip's
window is dragged as a whole and follows a pinch smoothly.
