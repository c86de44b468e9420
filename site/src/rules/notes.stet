// What a clerk's notes can record, once their words have been read.
import unicode
import ./clock { Minute }

// A position in the list of people, where the members come before everyone else.
pub type Person = Size

// What the agenda calls an item, such as "4" or "7b".
pub type ItemNumber = Text

// Tells one entry on the agenda from another. An entry is one item, or several that are taken
// together, and either is called an item here. Its numbers are sorted, so that the order in which
// they were typed makes no difference.
pub type ItemId { pub readonly numbers: List<ItemNumber> }

pub fn ItemId.of(typed: [ItemNumber]) -> ItemId {
  claim is_permutation(result.numbers, typed)

  ItemId { numbers: typed.sorted() }
}

// The claims on items take `ItemId.of` as given, so this says what it means.
pub proof fn only_the_order_is_ignored(one: [ItemNumber], other: [ItemNumber]) {
  claim (ItemId.of(one) == ItemId.of(other)) == is_permutation(one, other)

  if is_permutation(one, other) {
    permutation_sorted(ItemId.of(one).numbers, ItemId.of(other).numbers, (a, b) => a < b)
  }
}

// Whether one of its numbers is this item's, or one of its parts'.
pub fn ItemId.touches(self, item: Str) -> Bool { @numbers.any(number => covers(item, number)) }

// Whether `number` is this item's, or one of its parts'. A part's number is the item's, followed by
// an opening bracket, a stop, or (after a digit) a letter.
pub fn covers(item: Str, number: Str) -> Bool {
  // The claims on standing aside take this function as given, so these say what it means.
  claim if number == item { result }
  claim if result { number.starts_with(item) }
  claim if number.starts_with(item) and number.get(item.size) is some(after) {
    match after {
      '(' | '[' | '.' => result
      'a'..='z' => result == (item.get(item.size - 1) is some('0'..='9'))
      else => after > 127 or after is 'A'..='Z' or not result
    }
  }

  var rest = number.strip_prefix(item) else return false
  next = rest.next_char() else return true
  ends_with_digit = item.bytes.last() is some(last) and last.is_digit()
  next is '(' | '[' | '.' or (ends_with_digit and unicode.is_letter(next))
}

pub type Ballots = Int where 0 <= it <= 1_000_000

pub type Decision = carried | lost

pub table Side | word: Str    | label: Str {
  ayes         | "for"        | "For"
  noes         | "against"    | "Against"
  abstentions  | "abstaining" | "Abstaining"
}

pub data Ballot { voter: Person, side: Side }

// A chair's casting vote breaks a tie after the count, and so isn't one of its ballots. Only a
// recorded vote has anyone `named`.
pub data Tally {
  ayes: Ballots,
  noes: Ballots,
  abstentions: Ballots = 0,
  casting: Decision? = none,
  named: List<Ballot> = [],
}

// Everyone named is counted once, on their own side, and nobody else is counted.
pub spec fn Tally.counts_its_names(self) -> Bool {
  are_in_roll_order(@named)
    and @ayes == @named.count(ballot => ballot.side == :ayes)
    and @noes == @named.count(ballot => ballot.side == :noes)
    and @abstentions == @named.count(ballot => ballot.side == :abstentions)
}

// They're in the order of the list of people, and nobody has two.
pub spec fn are_in_roll_order(ballots: [Ballot]) -> Bool {
  every later in 0..ballots.size {
    every earlier in 0..later { ballots[earlier].voter < ballots[later].voter }
  }
}

pub fn Tally.of(named: [Ballot], casting: Decision?) -> Tally {
  claim result.named == named and result.casting == casting
  claim if are_in_roll_order(named) { result.counts_its_names() }

  Tally {
    ayes: named.count(ballot => ballot.side == :ayes),
    noes: named.count(ballot => ballot.side == :noes),
    abstentions: named.count(ballot => ballot.side == :abstentions),
    casting,
    named,
  }
}

pub fn Tally.ballots(self) -> Int { @ayes + @noes + @abstentions }

// A vote may be taken on the nod, with no count.
pub type Poll = counted(Tally) | uncounted(Decision)

// It's empty unless the vote was recorded.
pub fn Poll.named(self) -> List<Ballot> {
  if self is :counted(tally) { tally.named } else { [] }
}

pub fn Poll.side_of(self, person: Person) -> Side? {
  :counted(tally) = self else return none
  tally.named.first_where(ballot => ballot.voter == person)?.side
}

// Whom a Present line gives. "All" is `all_except([])`. A line that can't be read gives nobody, but
// doesn't cut its roll call in two.
pub type Listing = named(List<Person>) | all_except(List<Person>) | unreadable

// An interest or an ending that names no item is about all that's before the meeting. A call or an
// ending has its numbers in the order that they were typed.
pub type Event =
  | calls_item(List<ItemNumber>)
  | ends_item(List<ItemNumber>?)
  | recess
  | resume
  | close
  | present(Listing)
  | arrives(Person)
  | leaves(Person)
  | apologises(Person)
  | declares(Person, ItemNumber?)
  | stands_aside(Person, ItemNumber?)
  | speaks(Person)
  | finishes(Person)
  | moves(Person)
  | amends(Person)
  | seconds(Person)
  | withdrawal
  | vote(Poll)
  | remark
  | unreadable

// An Apologies line gives a note for each person that it names. A line of deeds gives one for each
// person and deed, and for each item that an interest is in. Any other line gives one note, even a
// Present line or a recorded vote. `words` is what followed the line's colon, such as an item's
// title or the gist of a speech.
pub data Note { at: Minute, event: Event, line: Size = 0, words: Text = "" }
