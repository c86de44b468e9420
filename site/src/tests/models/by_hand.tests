// Works through a drawn meeting by the rules in README.md. It uses none of the program's code.
import ./drawn { Count, Deed, Drawn, Line, Number, Numbers, Who }

// How things stood after a line, and until the next. `item` is as it was first called.
pub data Row { line: Line, until: Int, item: Numbers?, is_recess: Bool, room: List<Who> }

pub data Sheet { members: List<Who>, quorum: Int?, rows: List<Row> }

pub fn work_through(meeting: Drawn) -> Sheet {
  var rows = List<Row>(), item: Numbers? = none, is_recess = false
  var room = List<Who>(), answered = List<Who>()
  for index, line in meeting.lines {
    match line.deed {
      :calls(numbers) => {
        earlier = rows.filter_map(row => row.item).filter(other => are_same(other, numbers))
        (item, is_recess) = ((earlier + [numbers])[0], false)
      }
      :ends(none) => item = none
      :ends(some(numbers)) => if item is some(own) and are_same(own, numbers) { item = none }
      :close => (item, is_recess) = (none, false)
      :recess | :resume => is_recess = line.deed == :recess
      :arrive(people) => room += people
      :leave(people) => room.retain(who => not people.has(who))
      :walks_out(gone, _) => room.retain(who => who != gone)
      :present(people) => answered += people
      :all_except(people) => answered += meeting.members.filter(who => {
        is_excused = meeting.lines.any(other => excuses(other.deed, who))
        not people.has(who) and (room.has(who) or not is_excused)
      })
      else => {}
    }

    next = meeting.lines.get(index + 1)
    if not (next is some(more)
        and more.at == line.at
        and more.deed is :present(_) | :all_except(_)) {
      if answered.any(who => meeting.members.has(who)) {
        room.retain(who => not meeting.members.has(who))
      }

      room += replace(edit answered, [])
    }

    rows.push(Row { line, until: next?.at else line.at, item, is_recess, room })
  }

  Sheet { members: meeting.members, quorum: meeting.quorum, rows }
}

pub fn are_same(one: [Number], other: [Number]) -> Bool {
  one.all(number => other.has(number)) and other.all(number => one.has(number))
}

pub fn excuses(deed: Deed, who: Who) -> Bool { deed is :apologies(people) and people.has(who) }

// Whether the interest that a row gives, with the item that it names if any, is one in any of
// these.
pub fn Row.reaches(self, named: Number?, item: Numbers?) -> Bool {
  meant: Numbers = if named is some(number) { [number] } else { @item else return false }
  (item else return false).any(number => match number[..] {
    "2b" | "2.1" | "2.10" => meant.has(number) or meant.has("2")
    "2b(i)" => meant.has(number) or meant.has("2b") or meant.has("2")
    else => meant.has(number)
  })
}

pub fn Sheet.stood_aside(self, who: Who, item: Numbers?) -> Bool {
  @rows.any(row => {
    (:stands_aside(person, named) | :walks_out(person, named)) = row.line.deed else return false
    person == who and row.reaches(named, item)
  })
}

pub fn Sheet.may_vote(self, who: Who, row: Row) -> Bool {
  @members.has(who) and row.room.has(who) and not @stood_aside(who, row.item)
}

pub fn Sheet.eligible(self, row: Row) -> Int { Who.all.count(who => @may_vote(who, row)) }

pub fn Sheet.is_short(self, row: Row) -> Bool { @eligible(row) < (@quorum else 0) }

// What's wrong with this row's vote, if it has one and anything is.
pub fn Sheet.flag(self, row: Row) -> Text? {
  ballots = match row.line.deed.count() {
    some(count) => count.ayes + count.noes + count.abstentions
    none if row.line.deed is :uncounted(_) => 0
    none => return none
  }

  present = "{plural(@eligible(row), "eligible member")} present."
  var reasons = List<Text>()
  if ballots > @eligible(row) { reasons.push("{plural(ballots, "ballot")} from {present}") }
  if @is_short(row) { reasons.push("Taken without a quorum, with {present}") }
  if row.line.deed is :recorded(names)
      and Who.all.any(who => names.has(who) and not @may_vote(who, row)) {
    for who in Who.all.filter(who => names.has(who)) {
      if not @members.has(who) {
        reasons.push("{who.full_name} voted, but is not a member.")
      } else if @stood_aside(who, row.item) {
        reasons.push("{who.full_name} voted, but had stood aside.")
      } else if not row.room.has(who) {
        reasons.push("{who.full_name} voted, but was not in the room.")
      }
    }

    recount = Count {
      ayes: names.ayes.count(who => @may_vote(who, row)),
      noes: names.noes.count(who => @may_vote(who, row)),
      abstentions: names.abstentions.count(who => @may_vote(who, row)),
      casting_for: names.casting_for,
    }

    reasons.push("Counting only eligible members, it would be {result_text(recount).lower_ascii()}")
  }

  if reasons.is_empty() { none } else { reasons.join(" ") }
}

pub fn result_text(count: Count) -> Text {
  abstaining = if count.abstentions == 0 { "" } else { ", {count.abstentions} abstaining" }
  "{verdict(count.ayes - count.noes, count.casting_for)}: {count.ayes} for, {count.noes} against{abstaining}."
}

fn verdict(majority: Int, casting_for: Bool?) -> Str {
  match (majority, casting_for) {
    (0, none) => "Tied"
    (0, some(true)) => "Carried on the casting vote"
    (0, some(false)) => "Lost on the casting vote"
    else => if majority > 0 { "Carried" } else { "Lost" }
  }
}

pub fn plural(count: Int, noun: Str) -> Text {
  if count == 1 { "1 {noun}" } else { "{count} {noun}s" }
}

pub fn joined(parts: [Text]) -> Text {
  if parts.size <= 2 { parts.join(" and ") } else { "{parts[0]}, {joined(parts[1..])}" }
}
