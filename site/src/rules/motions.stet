// Nests amendments inside their motions, and matches each vote to the question that it decides.
import ./clock { Span }
import ./meeting { Meeting }
import ./notes { ItemNumber, Person }
import ./runs { spans_where }

// A motion or an amendment. `parent` is the position in the list of the question that it amends.
pub data Question {
  key moved: Size,
  item: ItemNumber?,
  mover: Person,
  is_amendment: Bool,
  parent: Size?,
  // How many others were still open in its item when it was moved.
  depth: Size,
  seconder: Person? = none,
  // The moment of its vote or its withdrawal.
  settled: Size? = none,
}

// A seconding, an amendment, a vote or a withdrawal is about the latest question that's still open
// in the same item. So a question waits for its item, if that's interrupted.
pub fn questions(meeting: Meeting) -> List<Question> {
  claim every index in 0..result.size { is_nested(result, index) }

  var found = List<Question>()
  for moment, note in meeting.notes {
    invariant every question in found { not (question.settled is some(at) and at >= moment) }

    if note.event is not (:moves(_) | :amends(_) | :seconds(_) | :vote(_) | :withdrawal) {
      continue
    }

    item = meeting.scenes[moment].item
    latest = found.find_last_where(question => question.item == item and question.settled is none)
    match note.event {
      :moves(mover) | :amends(mover) => {
        is_amendment = note.event is :amends(_)
        parent = if is_amendment { latest } else { none }
        depth = if latest is some(open) { found[open].depth + 1 } else { 0 }
        found.push(Question { moved: moment, item, mover, is_amendment, parent, depth })
      }
      :seconds(seconder) => if latest is some(open) { found[open].seconder = seconder }
      else => if latest is some(open) { found[open].settled = moment }
    }
  }

  found
}

// An amendment is in the same item as what it amends, is moved after it and is settled before it.
spec fn is_nested(all: [Question], index: Int) -> Bool {
  inner = all[index]
  if inner.parent is some(parent) {
    parent < index
      and all[parent].item == inner.item
      and if all[parent].settled is some(end) {
        inner.settled is some(own) and own < end
      } else {
        true
      }
  } else {
    true
  }
}

// When a question was before the meeting, which leaves out recesses and other items.
pub fn Question.spans(self, meeting: Meeting) -> List<Span> {
  end = @settled else meeting.notes.size
  spans_where(meeting, moment => {
    scene = meeting.scenes[moment]
    @moved <= moment < end and scene.item == @item and not scene.is_recess
  })
}
