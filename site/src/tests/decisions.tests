// Compares the minutes' motions, amendments and results with a pile of papers for each item.
import ../reading/record { read_record }
import ../report/agenda
import ../report/attendance
import ../report/outline { branches }
import ./helpers {
  checks_of, listed_for, minutes_of, paragraphs_of, proposals_in, sitting, with_its_line,
}
import ./models/by_hand { Row, Sheet, joined, result_text, work_through }
import ./models/drawn { Deed, Length, Numbers, Who, clock_text, draw }

const election = "18:00 Present: all / 18:01 Birch moves: That Ann Ash take the chair. / 18:02 Vote: 4 for / 18:03 Item 1: Kiosk / 18:10 Close"

test "the election of the chair, before item 1, is minuted after the items and is still queried" {
  expect minutes_of(election).ends_with(
    "throughout.\n\nOutside any item\n\nMotion by Bo Birch: That Ann Ash take the chair.\nCarried: 4 for, 0 against.\n"
  )
  query = "This is outside any item, so nobody is taken to have stood aside."
  expect listed_for(election) == ["2: {query}", "3: {query}"]
}

test "a decision outside any item has its flag" {
  section = minutes_of(election.replace("4 for", "5 for")).cut_text("Outside any item").1 else ""
  expect section.contains(
    "Carried: 5 for, 0 against. Flagged. 5 ballots from 4 eligible members present."
  )
}

const interrupted_motion = [
  "18:01 Ash moves: That we paint the kiosk. / 18:03 Birch moves: That the public be excluded.",
  "18:04 Vote: 1 for, 3 against / 18:05 Cole amends: Add in green. / 18:07 Vote: 4 for",
  "18:08 Vote: 4 for / 18:30 Close",
].join(" / ")

test "an amendment is minuted under its motion, though another motion was moved in between" {
  decided = """
    Motion by Ann Ash: That we paint the kiosk.
    Carried: 4 for, 0 against.

        Amendment by Cy Cole: Add in green.
        Carried: 4 for, 0 against.

    Motion by Bo Birch: That the public be excluded.
    Lost: 1 for, 3 against.

    """
  in_item = "18:00 Present: all / 18:00 Item 1: Kiosk / {interrupted_motion}"
  expect minutes_of(in_item).ends_with("throughout.\n\n{decided}")
  expect listed_for(in_item).is_empty()
  expect minutes_of("18:00 Present: all / {interrupted_motion}") == "Outside any item\n\n{decided}"
}

test "Withdrawn takes the latest question whatever it says, and a line that begins with # is skipped" {
  lines = [
    "18:00 Item 1 / # 18:01 Cole leaves / 18:02 Ash moves: Paint it.",
    "18:03 Birch amends: Add green. / 18:04 Cole amends: Add dark.",
    "18:05 Withdrawn: Birch's amendment / 18:06 Vote: 4 for / 18:07 Vote: 4 for",
  ].join(" / ")
  expect listed_for(sitting(lines)).is_empty()
  expect paragraphs_of(sitting(lines))[0]
    .contains("Present throughout: Ann Ash, Bo Birch, Cy Cole and Di Dale.")
  expect minutes_of(sitting(lines)).ends_with("""
    Motion by Ann Ash: Paint it.
    Carried: 4 for, 0 against.

        Amendment by Bo Birch: Add green.
        Carried: 4 for, 0 against.

            Amendment by Cy Cole: Add dark.
            Withdrawn.

    """)
}

type Step = moves | amends | votes | withdraws | calls(is_first: Bool) | ends

test "read by its indents, the text has each amendment once, under what it amends" (
  steps: List<Step>,
) {
  // Each question's words are its own number and that of the one that it amends, as in "7 of 2".
  var lines = List<Text>(), piles = Map<Bool?, List<Int>>(), item: Bool? = none
  for number, step in steps {
    edit pile = piles.get_or_insert(item, [])
    lines.push(match step {
      :moves => "Ash moves: {number} of -1"
      :amends => "Ash amends: {number} of {pile.last() else -1}"
      :votes => "Vote: agreed"
      :withdraws => "Withdrawn"
      :calls(is_first) => if is_first { "Item 1" } else { "Item 2" }
      :ends => "Item ends"
    })

    match step {
      :moves | :amends => pile.push(number)
      :votes | :withdraws => _ = pile.pop()
      :calls(is_first) => item = is_first
      :ends => item = none
    }
  }

  var above: List<Text> = ["-1"], seen = List<Text>()
  for line in minutes_of(lines.map(line => "18:00 {line}").join(" / ")).lines() {
    (heading, some(words)) = line.cut_text(" by Ann Ash: ") else continue
    (own, amended) = words.cut_text(" of ")
    steps_in = heading.count("    ")
    expect steps_in < above.size and amended == above[steps_in][..]
    above = above[..=steps_in] + [Text(own)]
    seen.push(own)
  }

  expect seen.size == steps.count(step => step is :moves | :amends) == Set.of(seen).size
}

// Each proposal that a view would draw, in order, with the one that it would be inside.
fn nested(rows: [outline.Row], inside: Size?) -> List<(Size, Size?)> {
  branches(rows)
    .flat_map(branch => [(branch.position, inside)] + nested(branch.under, branch.position))
}

test "cut into branches, an outline keeps its order, with each amendment in what it amends" (
  seed: u32,
  length: Length,
) {
  proposals = proposals_in(read_record(draw(seed, length).text))
  for item in Set.of(proposals.map(proposal => proposal.question.item)) {
    rows = outline.outline(proposals, item)
    expect nested(rows, none)
      == rows.map(row => (row.position, proposals[row.position].question.parent))
  }
}

const seconded_twice = [
  "18:00 Present: all / 18:00 Item 1 / 18:01 Dale seconds / 18:02 Ash moves: Paint it.",
  "18:03 Birch seconds / 18:04 Cole seconds / 18:05 Vote: 3 for, 1 against, casting vote against",
  "18:10 Close",
].join(" / ")

test "the first seconder stands, and a casting vote with no tie decides nothing" {
  expect minutes_of(seconded_twice)
    .ends_with("Motion by Ann Ash, seconded by Bo Birch: Paint it.\nCarried: 3 for, 1 against.\n")
}

const stray_query = "There’s no motion or amendment for this to second."
const casting_query = "There’s no tie, so the casting vote decides nothing. Is the count right?"

fn later_query(first: Str) -> Text {
  "{first} has already seconded this, and the first seconder stands."
}

fn own_query(mover: Str) -> Text {
  "{mover} moved this, and also seconds it. Is the name right?"
}

test "a stray seconding, a later one and a casting vote with no tie are queried" {
  expect listed_for(seconded_twice)
    == ["3: {stray_query}", "6: {later_query("Bo Birch")}", "7: {casting_query}"]
}

test "a mover who seconds is queried, but can second an amendment" {
  lines = [
    "18:00 Present: all / 18:00 Item 1 / 18:01 Ash moves / 18:02 Birch amends / 18:03 Ash seconds",
    "18:04 Vote: 2-2, casting vote for / 18:05 Ash seconds / 18:06 Vote: 4 for / 18:10 Close",
  ].join(" / ")
  expect listed_for(lines) == ["7: {own_query("Ann Ash")}"]
}

test "just the doubtful secondings and casting votes are queried, each once" (
  seed: u32,
  length: Length,
) {
  meeting = draw(seed, length)
  listed = checks_of(meeting.text, above: "")
    .filter(check => check.kind != :flagged_vote)
    .filter(
      check => ["to second", "seconded this", "seconds it", "casting"].any(
        words => check.why.contains(words)
      )
    )
    .map(check => with_its_line(check, meeting.text))
  expect listed == queries(work_through(meeting))
}

fn queries(sheet: Sheet) -> List<Text> {
  // Each open question is the list of its mover and then its seconders.
  var piles = Map<Numbers?, List<List<Who>>>(), found = List<Text>()
  for row in sheet.rows {
    edit pile = piles.get_or_insert(row.item, [])
    match row.line.deed {
      :moves(who) | :amends(who) => pile.push([who])
      :seconds(who) => {
        match pile.last() {
          none => found.push("{row.line.text} / {stray_query}")
          some([_, first, ..]) => found.push("{row.line.text} / {later_query(first.full_name)}")
          some(only) => if only == [who] {
            found.push("{row.line.text} / {own_query(who.full_name)}")
          }
        }

        if not pile.is_empty() { pile[pile.size - 1].push(who) }
      }
      _
        if row.line.deed.count() is some(count)
          and count.casting_for is not none
          and count.ayes != count.noes => found.push("{row.line.text} / {casting_query}")
      else => {}
    }

    if outcome(row.line.deed) is not none { _ = pile.pop() }
  }

  found
}

test "every decision is minuted as it was taken, under its item or else after them all" (
  seed: u32,
  length: Length,
) {
  meeting = draw(seed, length)
  (record, sheet) = (read_record(meeting.text), work_through(meeting))
  described = proposals_in(record)
  expect described.all(proposal => proposal.is_carried == proposal.outcome.starts_with("Carried"))

  // Each section begins with its label, and an item's then has its paragraph.
  items = agenda.items(record)
  sections = items.flat_map(item => {
    [item.label(), attendance.paragraph(record, item)] + decisions(sheet, item.numbers)
  })

  expect minutes_of(meeting.text, above: "") == "{(sections + outside(sheet)).join("\n\n")}\n"
}

fn outside(sheet: Sheet) -> List<Text> {
  flags = sheet.rows.filter(row => row.item is none).filter_map(row => {
    some(
      "The vote at {clock_text(row.line.at)}, outside any item, is flagged. {try sheet.flag(row)}"
    )
  })

  decided = decisions(sheet, none)
  if decided.is_empty() { [] } else { [Text("Outside any item")] + decided + flags }
}

// An amendment is pinned to the paper that it amends, which is known by its position.
data Paper {
  heading: Text,
  pinned_to: Int? = none,
  indent: Text = "",
  seconders: List<Who> = [],
  outcome: Text = "Not decided.",
}

fn decisions(sheet: Sheet, item: Numbers?) -> List<Text> {
  var papers = List<Paper>(), pile = List<Int>(), without_motion = List<Text>()
  for row in sheet.rows.filter(row => row.item == item) {
    match row.line.deed {
      :moves(who) => papers.push(Paper { heading: "Motion by {who.full_name}" })
      :amends(who) => {
        indent = if pile.last() is some(top) { "{papers[top].indent}    " } else { "" }
        papers.push(Paper {
          heading: "Amendment by {who.full_name}",
          pinned_to: pile.last(),
          indent,
        })
      }
      :seconds(who) => if pile.last() is some(top) { papers[top].seconders.push(who) }
      else => {}
    }

    if row.line.deed is :moves(_) | :amends(_) { pile.push(papers.size - 1) }
    said = outcome(row.line.deed) else continue
    lines = [said] + names_line(sheet, row)
    if pile.pop() is some(top) {
      flag = if sheet.flag(row) is some(why) { [Text("Flagged. {why}")] } else { List<Text>() }
      gap = if row.line.deed is :recorded(_) { "\n{papers[top].indent}" } else { " " }
      papers[top].outcome = (lines + flag).join(gap)
    } else if row.line.deed != :withdrawn {
      without_motion.push("Vote at {clock_text(row.line.at)}, with no motion. {lines.join("\n")}")
    }
  }

  read_out(papers, none) + without_motion
}

fn read_out(papers: [Paper], pinned_to: Int?) -> List<Text> {
  var texts = List<Text>()
  for index, paper in papers {
    if paper.pinned_to == pinned_to { texts += [paper.text()] + read_out(papers, index) }
  }

  texts
}

fn names_line(sheet: Sheet, row: Row) -> List<Text> {
  :recorded(names) = row.line.deed else return []
  silent = sheet.members.filter(who => sheet.may_vote(who, row) and not names.has(who))
  lists = [
    ("For", names.ayes),
    ("Against", names.noes),
    ("Abstaining", names.abstentions),
    ("Did not vote", silent),
  ]
  sentences = lists
    .filter(list => not list.1.is_empty())
    .map(((label, people)) => { "{label}: {joined(people.map(who => Text(who.full_name)))}." })

  [sentences.join(" ")]
}

fn Paper.text(self) -> Text {
  seconded = if @seconders.first() is some(who) { ", seconded by {who.full_name}" } else { "" }
  "{@indent}{@heading}{seconded}\n{@indent}{@outcome}"
}

fn outcome(deed: Deed) -> Text? {
  match deed {
    :withdrawn => "Withdrawn."
    :uncounted(true) => "Carried without a count."
    :uncounted(false) => "Lost without a count."
    else => result_text(try deed.count())
  }
}
