// Queries on motions, amendments, secondings and votes.
import ../../reading/record { Record }
import ../../rules/motions { Question, latest_open }
import ../../rules/notes { Event }

pub fn question_query(event: Event, moment: Size, questions: [Question]) -> Text? {
  if questions.first_where(question => question.moved == moment) is some(question) {
    if question.is_amendment and question.parent is none {
      return "There’s no motion for this to amend."
    }

    return if question.settled is none { "This is never voted on or withdrawn." } else { none }
  }

  // A vote on the nod often has no formal motion, as when the last minutes are approved.
  needs_a_question = event is :withdrawal | :vote(:counted(_))
  if needs_a_question and not questions.any(question => question.settled == moment) {
    return "No motion is before the meeting."
  }

  none
}

pub fn seconding_query(record: Record, moment: Size, questions: [Question]) -> Text? {
  :seconds(person) = record.meeting.notes[moment].event else return none
  open = latest_open(questions, record.meeting.scenes[moment].item, moment)
    else return "There’s no motion or amendment for this to second."

  question = questions[open]
  if question.seconded != moment and question.seconder is some(first) {
    return "{record.name(first)} has already seconded this, and the first seconder stands."
  }

  if person != question.mover { return none }
  "{record.name(person)} moved this, and also seconds it. Is the name right?"
}

pub fn casting_query(event: Event) -> Text? {
  :vote(:counted(tally)) = event else return none
  if tally.casting is none or tally.ayes == tally.noes { return none }
  "There’s no tie, so the casting vote decides nothing. Is the count right?"
}
