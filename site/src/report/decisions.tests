// Compares the minutes' motions, amendments and results with a pile of papers for each item.
import ../reading/record { read_record }
import ../rules/motions
import ./agenda
import ./attendance
import ./by_hand { Sheet, work_through }
import ./drawn { Deed, Length, Number, Who, clock_text, draw }
import ./helpers { listed_for, minutes_of }
import ./minutes { minutes_text }
import ./proposals { describe }

const election = "18:00 Present: all / 18:01 Birch moves: That Ann Ash take the chair. / 18:02 Vote: 4 for / 18:03 Item 1: Kiosk / 18:10 Close"

test "the election of the chair, before item 1, is minuted after the items and is still queried" {
  expect minutes_of(election).ends_with(
    "throughout.\n\nOutside any item\n\nMotion by Bo Birch: That Ann Ash take the chair.\nCarried: 4 for, 0 against.\n"
  )
  query = "This is outside any item, so nobody is taken to have stood aside."
  expect listed_for(election) == ["2: {query}", "3: {query}"]
}

test "a decision outside any item has its flag" {
  section = minutes_of(election.replace("4 for", "5 for")).cut_text("Outside any item").1 else ""
  expect section.contains(
    "Carried: 5 for, 0 against. Flagged. 5 ballots from 4 eligible members present."
  )
}

const seconded_twice = [
  "18:00 Present: all / 18:00 Item 1 / 18:01 Dale seconds / 18:02 Ash moves: Paint it.",
  "18:03 Birch seconds / 18:04 Cole seconds / 18:05 Vote: 3 for, 1 against, casting vote against",
  "18:10 Close",
].join(" / ")

test "the first seconder stands, and a casting vote with no tie decides nothing" {
  expect minutes_of(seconded_twice)
    .ends_with("Motion by Ann Ash, seconded by Bo Birch: Paint it.\nCarried: 3 for, 1 against.\n")
}

test "every decision is minuted as it was taken, under its item or else after them all" (
  seed: u32,
  length: Length,
) {
  meeting = draw(seed, length)
  (record, sheet) = (read_record(meeting.text), work_through(meeting))
  described = motions.questions(record.meeting).map(question => describe(record, question))
  expect described.all(proposal => proposal.is_carried == proposal.outcome.starts_with("Carried"))

  // Each section begins with its label, and an item's then has its paragraph.
  items = agenda.items(record.meeting)
  sections = items.flat_map(item => {
    [item.label(), attendance.paragraph(record, item)] + decisions(sheet, item.number)
  })

  expect minutes_text(record, items, described) == "{(sections + outside(sheet)).join("\n\n")}\n"
}

fn outside(sheet: Sheet) -> List<Text> {
  flags = sheet.rows.filter(row => row.item is none).filter_map(row => {
    some(
      "The vote at {clock_text(row.line.at)}, outside any item, is flagged. {try sheet.flag(row)}"
    )
  })

  decided = decisions(sheet, none)
  if decided.is_empty() { [] } else { [Text("Outside any item")] + decided + flags }
}

data Paper {
  heading: Text,
  indent: Text = "",
  seconders: List<Who> = [],
  outcome: Text = "Not decided.",
}

fn decisions(sheet: Sheet, item: Number?) -> List<Text> {
  var papers = List<Paper>(), pile = List<Int>(), without_motion = List<Text>()
  for row in sheet.rows.filter(row => row.item == item) {
    match row.line.deed {
      :moves(who) => papers.push(Paper { heading: "Motion by {who.full_name}" })
      :amends(who) => {
        indent = if pile.last() is some(top) { "{papers[top].indent}    " } else { "" }
        papers.push(Paper { heading: "Amendment by {who.full_name}", indent })
      }
      :seconds(who) => if pile.last() is some(top) { papers[top].seconders.push(who) }
      else => {}
    }

    if row.line.deed is :moves(_) | :amends(_) { pile.push(papers.size - 1) }
    said = outcome(row.line.deed) else continue
    if pile.pop() is some(top) {
      papers[top].outcome = if sheet.flag(row) is some(flag) {
        "{said} Flagged. {flag}"
      } else {
        said
      }
    } else if row.line.deed != :withdrawn {
      without_motion.push("Vote at {clock_text(row.line.at)}, with no motion. {said}")
    }
  }

  papers.map(paper => paper.text()) + without_motion
}

fn Paper.text(self) -> Text {
  seconded = if @seconders.first() is some(who) { ", seconded by {who.full_name}" } else { "" }
  "{@indent}{@heading}{seconded}\n{@indent}{@outcome}"
}

fn outcome(deed: Deed) -> Text? {
  match deed {
    :withdrawn => "Withdrawn."
    :uncounted(true) => "Carried without a count."
    :uncounted(false) => "Lost without a count."
    :counted(count) => {
      abstaining = if count.abstentions == 0 { "" } else { ", {count.abstentions} abstaining" }
      "{verdict(count.ayes - count.noes, count.casting_for)}: {count.ayes} for, {count.noes} against{abstaining}."
    }
    else => none
  }
}

fn verdict(majority: Int, casting_for: Bool?) -> Str {
  match (majority, casting_for) {
    (0, none) => "Tied"
    (0, some(true)) => "Carried on the casting vote"
    (0, some(false)) => "Lost on the casting vote"
    else => if majority > 0 { "Carried" } else { "Lost" }
  }
}
