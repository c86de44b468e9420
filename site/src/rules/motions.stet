// Nests amendments inside their motions, and matches each vote to the question that it decides.
import ./clock { Span }
import ./meeting { Meeting }
import ./notes { Event, ItemId, Person }
import ./runs { spans_where }

// A motion or an amendment. `parent` is the position in the list of the question that it amends.
pub data Question {
  key moved: Size,
  item: ItemId?,
  mover: Person,
  is_amendment: Bool,
  parent: Size?,
  // How many others were still open in its item when it was moved.
  depth: Size,
  seconder: Person? = none,
  // The moment at which its seconder did so.
  seconded: Size? = none,
  // The moment of its vote or its withdrawal.
  settled: Size? = none,
}

// A seconding, an amendment, a vote or a withdrawal is about the latest question that's still open
// in the same item. So a question waits for its item, if that's interrupted.
pub fn questions(meeting: Meeting) -> List<Question> {
  claim every index in 0..result.size { is_nested(result, index) }
  claim lists_what_was_moved(result, meeting, meeting.notes.size)
  claim has_right_parents(result)
  claim is_settled_rightly(result, meeting, meeting.notes.size)
  claim is_seconded_rightly(result, meeting, meeting.notes.size)

  var found = List<Question>()
  for moment, note in meeting.notes {
    invariant every question in found { not (question.settled is some(at) and at >= moment) }
    invariant lists_what_was_moved(found, meeting, moment)
    invariant is_settled_rightly(found, meeting, moment)
    invariant is_seconded_rightly(found, meeting, moment)

    if note.event is not (:moves(_) | :amends(_) | :seconds(_) | :vote(_) | :withdrawal) {
      continue
    }

    item = meeting.scenes[moment].item
    latest = found.find_last_where(question => question.item == item and question.settled is none)
    match note.event {
      :moves(mover) | :amends(mover) => {
        is_amendment = note.event is :amends(_)
        parent = if is_amendment { latest } else { none }
        depth = if latest is some(open) { found[open].depth + 1 } else { 0 }
        found.push(Question { moved: moment, item, mover, is_amendment, parent, depth })
      }
      :seconds(seconder) => if latest is some(open) and found[open].seconder is none {
        found[open].seconder = seconder
        found[open].seconded = moment
      }
      else => if latest is some(open) { found[open].settled = moment }
    }
  }

  found
}

// An amendment is in the same item as what it amends, is moved after it and is settled before it.
spec fn is_nested(all: [Question], index: Int) -> Bool {
  inner = all[index]
  if inner.parent is some(parent) {
    parent < index
      and all[parent].item == inner.item
      and if all[parent].settled is some(end) {
        inner.settled is some(own) and own < end
      } else {
        true
      }
  } else {
    true
  }
}

// The first `count` notes have one question for each motion or amendment, in order, and no others.
spec fn lists_what_was_moved(all: [Question], meeting: Meeting, count: Int) -> Bool {
  require 0 <= count <= meeting.notes.size

  are_real = every question in all {
    deed = if question.is_amendment { Event.amends(question.mover) } else { :moves(question.mover) }
    question.moved < count
      and meeting.notes[question.moved].event == deed
      and question.item == meeting.scenes[question.moved].item
  }

  are_in_order = every later in 0..all.size {
    every earlier in 0..later { all[earlier].moved < all[later].moved }
  }

  are_all_there = every moment in 0..count {
    if meeting.notes[moment].event is :moves(_) | :amends(_) {
      any question in all { question.moved == moment }
    }
  }

  are_real and are_in_order and are_all_there
}

// An amendment is under the question that was before the meeting when it was moved, if there was
// one. A motion is under nothing.
spec fn has_right_parents(all: [Question]) -> Bool {
  every inner in all {
    every index in 0..all.size {
      (inner.parent is some(parent) and parent == index)
        == (inner.is_amendment and is_latest_open(all, index, inner.item, inner.moved))
    }
  }
}

// A vote or a withdrawal settles the question that's before the meeting, and nothing else does.
spec fn is_settled_rightly(all: [Question], meeting: Meeting, count: Int) -> Bool {
  require 0 <= count <= meeting.notes.size

  every index, question in all {
    not (question.settled is some(end) and end >= count) and every moment in 0..count {
      is_deciding = meeting.notes[moment].event is :vote(_) | :withdrawal
      (question.settled is some(at) and at == moment)
        == (is_deciding and is_latest_open(all, index, meeting.scenes[moment].item, moment))
    }
  }
}

// A question has a seconder just if it was seconded while it was before the meeting, and that's
// whoever did so first.
spec fn is_seconded_rightly(all: [Question], meeting: Meeting, count: Int) -> Bool {
  require 0 <= count <= meeting.notes.size

  every index, question in all {
    is_real = match (question.seconder, question.seconded) {
      (some(person), some(moment)) => moment < count
        and meeting.notes[moment].event == :seconds(person)
        and is_latest_open(all, index, meeting.scenes[moment].item, moment)
      (none, none) => true
      else => false
    }

    is_real and every moment in 0..count {
      if meeting.notes[moment].event is :seconds(_)
          and is_latest_open(all, index, meeting.scenes[moment].item, moment) {
        question.seconded is some(first) and first <= moment
      }
    }
  }
}

// Whether this was an item's latest open question, just before the note at `moment`.
spec fn is_latest_open(all: [Question], index: Int, item: ItemId?, moment: Int) -> Bool {
  0 <= index < all.size
    and is_open(all[index], item, moment)
    and every later in index + 1..all.size { not is_open(all[later], item, moment) }
}

spec fn is_open(question: Question, item: ItemId?, moment: Int) -> Bool {
  question.item == item
    and question.moved < moment
    and not (question.settled is some(at) and at < moment)
}

// The position of the question that a seconding at this moment, in this item, is about.
pub fn latest_open(all: [Question], item: ItemId?, moment: Size) -> Size? {
  claim every index in 0..all.size {
    (result is some(found) and found == index) == is_latest_open(all, index, item, moment)
  }

  all.find_last_where(question => {
    question.item == item and question.moved < moment and (question.settled else moment) >= moment
  })
}

// When a question was before the meeting, which leaves out recesses and other items.
pub fn Question.spans(self, meeting: Meeting) -> List<Span> {
  end = @settled else meeting.notes.size
  spans_where(meeting, moment => {
    scene = meeting.scenes[moment]
    @moved <= moment < end and scene.item == @item and not scene.is_recess
  })
}
