// What a clerk's notes can record, once their words have been read.
import ./clock { Minute }

// A position in the list of people, where the members come before everyone else.
pub type Person = Size

// What the agenda calls an item, such as "4" or "7b".
pub type ItemNumber = Text

pub type Ballots = Int where 0 <= it <= 1_000_000

pub type Decision = carried | lost

// A chair's casting vote breaks a tie after the count, and so isn't one of its ballots.
pub data Tally { ayes: Ballots, noes: Ballots, abstentions: Ballots = 0, casting: Decision? = none }

pub fn Tally.ballots(self) -> Int { @ayes + @noes + @abstentions }

// A vote may be taken on the nod, with no count.
pub type Poll = counted(Tally) | uncounted(Decision)

// Whom a Present line gives. "All" is `all_except([])`. A line that can't be read gives nobody, but
// doesn't cut its roll call in two.
pub type Listing = named(List<Person>) | all_except(List<Person>) | unreadable

// An interest or an ending that names no item is about the one that's before the meeting.
pub type Event =
  | calls_item(ItemNumber)
  | ends_item(ItemNumber?)
  | recess
  | resume
  | close
  | present(Listing)
  | arrives(Person)
  | leaves(Person)
  | apologises(Person)
  | declares(Person, ItemNumber?)
  | stands_aside(Person, ItemNumber?)
  | speaks(Person)
  | finishes(Person)
  | moves(Person)
  | amends(Person)
  | seconds(Person)
  | withdrawal
  | vote(Poll)
  | remark
  | unreadable

// Any line but a Present line gives a note for each person or item that it names. `words` is what
// followed the line's colon, such as an item's title or the gist of a speech.
pub data Note { at: Minute, event: Event, line: Size = 0, words: Text = "" }
