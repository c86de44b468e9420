// Gathers the Present lines that make up a roll call.
import ./notes { Listing, Note, Person }
import ./plain

// The roll call as far as one note. At any note but a Present line, it gives nobody.
pub data RollCall {
  // Those who are on an Apologies line anywhere in the notes.
  apologies: Set<Person>,
  given: Set<Person> = Set(),
  // Members only go out at the last line, since that may be the one that gives them, and only if
  // the roll call has given a member.
  takes_out_the_rest: Bool = false,
}

pub spec fn RollCall.is_true_to(self, notes: [Note], member_count: Size, moment: Int) -> Bool {
  @takes_out_the_rest == plain.ends_call_of_members(notes, member_count, moment)
    and every person: Person {
      @given.has(person) == plain.is_given(notes, member_count, moment, person)
        and @apologies.has(person) == plain.sent_apologies(notes, person)
    }
}

pub fn RollCall.new(notes: [Note]) -> RollCall {
  var apologies = Set<Person>()
  for note in notes {
    if note.event is :apologises(person) { apologies.add(person) }
  }

  RollCall { apologies }
}

// `room` is who was present just before this note.
pub fn RollCall.follow(
  edit self,
  notes: [Note],
  member_count: Size,
  moment: Size,
  room: Set<Person>,
) {
  proved require moment < notes.size and @is_true_to(notes, member_count, moment - 1)
  proved require every person: Person {
    room.has(person) == plain.is_present_at(notes, member_count, moment - 1, person)
  }

  claim @is_true_to(notes, member_count, moment)

  if not continues(notes, moment) { @given.clear() }
  if notes[moment].event is :present(listing) {
    @given.extend(@people_in(listing, member_count, room))
  }

  prove every person: Person {
    @given.has(person) == plain.is_given(notes, member_count, moment, person)
  }

  @takes_out_the_rest = not continues(notes, moment + 1) and has_a_member(@given, member_count)
}

fn has_a_member(people: Set<Person>, member_count: Size) -> Bool {
  claim result == any member in 0..member_count { people.has(member) }

  people.any(person => person < member_count)
}

fn continues(notes: [Note], moment: Int) -> Bool {
  before = notes.get(moment - 1) else return false
  note = notes.get(moment) else return false
  before.event is :present(_) and note.event is :present(_) and before.at == note.at
}

fn RollCall.people_in(
  self,
  listing: Listing,
  member_count: Size,
  room: Set<Person>,
) -> List<Person> {
  members = List.filled_by(member_count, member => Person(member))
  match listing {
    :named(people) => people
    :all_except(missing) => members.filter(member => {
      not missing.has(member) and (room.has(member) or not @apologies.has(member))
    })
    :unreadable => []
  }
}
