// Who is entitled to vote at each moment, and whether there are enough of them.
import ./meeting { Meeting }
import ./notes { ItemNumber, Person, covers }
import ./plain

pub type Quorum = Int where 1 <= it <= 9999, "The quorum is a whole number from 1 to 9999."

// Where a member stands at one moment.
pub type Standing = eligible | aside_in_room | aside_outside | absent

pub fn standing(meeting: Meeting, moment: Size, member: Person) -> Standing {
  require moment < meeting.notes.size
  claim (result == :eligible)
    == plain.is_eligible_at(meeting.notes, meeting.member_count, moment, member)

  scene = meeting.scenes[moment]
  match (scene.present.has(member), meeting.has_stood_aside(member, scene.item)) {
    (true, false) => :eligible
    (true, true) => :aside_in_room
    (false, true) => :aside_outside
    (false, false) => :absent
  }
}

// How many members count toward the quorum, and may vote.
pub fn eligible_count(meeting: Meeting, moment: Size) -> Int {
  require moment < meeting.notes.size
  claim result == plain.eligible_count(meeting.notes, meeting.member_count, moment)

  members(meeting).count(member => standing(meeting, moment, member) == :eligible)
}

// How many members are in the room, whether or not they've stood aside.
pub fn present_count(meeting: Meeting, moment: Size) -> Int {
  members(meeting).count(member => meeting.scenes[moment].present.has(member))
}

pub fn members(meeting: Meeting) -> List<Person> {
  claim result == range_list(0, meeting.member_count)

  List.filled_by(meeting.member_count, member => member)
}

// With no quorum given, nothing can be said to fall short of it.
pub fn is_short(meeting: Meeting, moment: Size, quorum: Quorum?) -> Bool {
  require moment < meeting.notes.size
  spec eligible = plain.eligible_count(meeting.notes, meeting.member_count, moment)
  claim result == (quorum is some(needed) and eligible < needed)

  quorum is some(needed) and eligible_count(meeting, moment) < needed
}

// The harm to rule out is a decision that rests on a member with an interest. Once a note says that
// someone stands aside, they're not eligible at any moment of that item or of its parts: not before
// the note, not after coming back into the room, not when the item is resumed, and not when it's
// taken together with others. A note that names no item does this for each that's under way.
pub proof fn standing_aside_is_for_the_whole_item(
  meeting: Meeting,
  noted: Size,
  moment: Size,
  whole: ItemNumber,
) {
  require noted < meeting.notes.size and moment < meeting.notes.size
  claim if meeting.notes[noted].event is :stands_aside(member, named) {
    is_meant = named == whole
      or (named is none and meeting.scenes[noted].item is some(then) and then.numbers.has(whole))
    if is_meant and meeting.scenes[moment].item is some(now) {
      every number in now.numbers {
        if covers(whole, number) { standing(meeting, moment, member) != :eligible }
      }
    }
  }
}
