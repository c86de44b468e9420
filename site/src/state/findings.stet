// All that follows from the open notes. Each value is worked out again when they change.
import ../reading/record { read_record }
import ../report/agenda
import ../report/checks { all_checks }
import ../report/proposals { describe }
import ../rules/clock { Span }
import ../rules/motions
import ../rules/notes { ItemId }
import ../rules/runs { spans_where }
import ../rules/timing
import ../rules/votes { Vote, all_votes }
import ./desk

const tone_count = 6

pub live record = read_record(desk.text)
pub live meeting = @record.meeting
pub live title = @record.heading.title else "Untitled meeting"
pub live roll = @record.heading.roll
pub live needed = @record.heading.quorum
pub live whole_span = @meeting.whole_span() else Span { from: 0, to: 0 }
pub live items = agenda.items(@record)
pub live questions = motions.questions(@meeting)
pub live proposals = @questions.map(question => describe(@record, question))
pub live votes = all_votes(@meeting, @needed)
pub live recorded_votes = @votes.filter(vote => not vote.poll.named().is_empty())
pub live speeches = timing.speeches(@meeting)
pub live checks = all_checks(@record, @questions)
pub live recesses = spans_where(@meeting, moment => @meeting.scenes[moment].is_recess)

// A line that gave several notes is shown once, at the last of them.
pub live line_ends = @meeting.moments().filter(moment => @meeting.ends_its_line(moment))

pub fn item_with(id: read ItemId?) -> agenda.Item? { @items.first_where(item => item.id == id) }

pub fn recorded_vote_at(moment: Size) -> Vote? {
  @recorded_votes.first_where(vote => vote.moment == moment)
}

// Whether anything was moved or voted on in an item, or with none outside any item.
pub fn has_decisions(item: read ItemId?) -> Bool {
  @questions.any(question => question.item == item)
    or @votes.any(vote => @meeting.scenes[vote.moment].item == item)
}

// Everything that belongs to an item is drawn in its tone. Tone 0 is for what's outside any item.
pub fn tone_of(id: read ItemId?) -> Int {
  if item_with(id) is some(item) { item.position % tone_count + 1 } else { 0 }
}
