// Compares each line of a drawn meeting with the notes that it's read as.
import ../reading/record { read_record }
import ../rules/notes { Ballot, Decision, Event, Person, Tally }
import ./models/drawn { Deed, Length, Who, draw }

test "each line gives just the notes that were meant, at its time and in order" (
  seed: u32,
  length: Length,
) {
  meeting = draw(seed, length)
  record = read_record(meeting.text)
  expect record.heading.quorum == meeting.quorum
    and record.meeting.member_count == meeting.members.size
  expect record.meeting.notes.map(note => (note.at.floor_mod(24 * 60), note.event))
    == meeting.lines.flat_map(
      line => events(line.deed, meeting.members).map(event => (line.at % (24 * 60), event))
    )
}

fn events(deed: Deed, members: [Who]) -> List<Event> {
  match deed {
    :calls(numbers) => [:calls_item(numbers)]
    :ends(named) => [:ends_item(named)]
    :recess => [:recess]
    :resume => [:resume]
    :close => [:close]
    :present(people) => [:present(:named(people.map(person)))]
    :all_except(people) if members.all(who => people.has(who)) => [:present(:unreadable)]
    :all_except(people) => [:present(:all_except(people.map(person)))]
    :apologies(people) => people.map(who => Event.apologises(person(who)))
    :arrive(people) => people.map(who => Event.arrives(person(who)))
    :leave(people) => people.map(who => Event.leaves(person(who)))
    :declares(who, named) => [:declares(person(who), named)]
    :stands_aside(who, named) => [:stands_aside(person(who), named)]
    :walks_out(who, named) => [:stands_aside(person(who), named), :leaves(person(who))]
    :speaks(who) => [:speaks(person(who))]
    :moves(who) => [:moves(person(who))]
    :amends(who) => [:amends(person(who))]
    :seconds(who) => [:seconds(person(who))]
    :withdrawn => [:withdrawal]
    :counted(count) => [
      :vote(:counted(Tally {
        ayes: count.ayes,
        noes: count.noes,
        abstentions: count.abstentions,
        casting: count.casting_for.map(decision),
      })),
    ]
    :recorded(names) => [
      :vote(:counted(Tally {
        ayes: names.ayes.size,
        noes: names.noes.size,
        abstentions: names.abstentions.size,
        casting: names.casting_for.map(decision),
        named: Who.all.filter(who => names.has(who)).map(who => Ballot {
          voter: person(who),
          side: if names.ayes.has(who) {
            :ayes
          } else if names.noes.has(who) {
            :noes
          } else {
            :abstentions
          },
        }),
      })),
    ]
    :uncounted(is_carried) => [:vote(:uncounted(decision(is_carried)))]
    :remark => [:remark]
    :nonsense => [:unreadable]
  }
}

fn person(who: Who) -> Person { Int(who) }

fn decision(is_carried: Bool) -> Decision {
  if is_carried { :carried } else { :lost }
}
