// Reads a line that says what people did, such as "Ash and Cole leave", or that gives a speech.
import ../rules/notes { Event, ItemNumber, Person }
import ./names { brackets_hold_only_role, read_names, without_brackets }
import ./numbers { looks_like_number, read_number, refuse_range }
import ./roll { Roll }
import ./wording { as_seen, before_colon, split_list, stray_colon, unreadable }

// Reads names and then what those people did. A name with only words after it is a speech.
pub fn read_deeds(head: Str, words: Str, roll: Roll) -> List<Event> {
  head_words = head.words().list()
  for split in 1..head_words.size {
    predicate = read_predicate(head_words[split..].join(" ")) else continue
    people = read_names(head_words[..split].join(" "), roll)
    if people.size > 1 and predicate.verbs.any(verb => verb is :speaks | :moves | :amends) {
      fail unreadable("Only one person can have the floor. Give each a line of their own.")
    }

    return predicate.done_by(people)
  }

  if words.is_empty() {
    fail unreadable(
      "This isn’t one of the things that a note can say. For a remark, begin with “Note:”."
    )
  }

  if read_predicate(before_colon(words)) is not none { fail stray_colon(head, words) }
  [:speaks(read_speaker(head, roll))]
}

// Only a role may follow in brackets, or "Cole (stands aside): owns it" would pass for a speech.
fn read_speaker(head: Str, roll: Roll) -> Person {
  person = roll.find(without_brackets(head))
  if not brackets_hold_only_role(head, person, roll) {
    fail unreadable("Only {roll.name(person)}’s role can go in brackets before a speech.")
  }

  person
}

type Verb =
  | arrives
  | leaves
  | declares
  | stands_aside
  | speaks
  | finishes
  | moves
  | amends
  | seconds

table verb_named(phrase: Str) -> Verb? {
  "arrives" or "arrive" or "arrived" or "returns" or "return" or "returned" => :arrives
  "leaves" or "leave" or "left" or "leaves the room" or "left the room" => :leaves
  "declares an interest" or "declare an interest" or "declared an interest" => :declares
  "stands aside" or "stand aside" or "stood aside" => :stands_aside
  "speaks" or "spoke"      => :speaks
  "finishes" or "finished" => :finishes
  "moves" or "moved" or "proposes" or "proposed" => :moves
  "amends" or "amended" or "moves an amendment" or "moved an amendment" => :amends
  "seconds" or "seconded"  => :seconds
  else                     => none
}

fn Verb.done_by(self, person: Person, items: [ItemNumber?]) -> List<Event> {
  claim if not items.is_empty() { says_something(result) }

  match self {
    :arrives => [:arrives(person)]
    :leaves => [:leaves(person)]
    :declares => items.map(item => Event.declares(person, item))
    :stands_aside => items.map(item => Event.stands_aside(person, item))
    :speaks => [:speaks(person)]
    :finishes => [:finishes(person)]
    :moves => [:moves(person)]
    :amends => [:amends(person)]
    :seconds => [:seconds(person)]
  }
}

// What follows the names in "Hale stands aside for items 5 and 6 and leaves".
data Predicate { verbs: List<Verb> = [], items: List<ItemNumber?> = [] }

// To declare an interest and leave, on one line, is to stand aside.
fn Predicate.done_by(self, people: [Person]) -> List<Event> {
  proved require not (people.is_empty() or @verbs.is_empty() or @items.is_empty())
  claim nobody_only_declares_and_leaves(result)
  claim says_something(result)

  // Everyone named stands aside for every item named, if the line says so.
  claim every person in people { @notes_any_aside(result, person) }
  claim every event in result { @allows(event, people) }

  walks_out = @verbs.has(:leaves)
  verbs = @verbs.map(verb => if verb == :declares and walks_out { Verb.stands_aside } else { verb })

  var events = List<Event>()
  for person_index, person in people {
    invariant every earlier in people[..person_index] { @notes_any_aside(events, earlier) }
    invariant person_index == 0 or not events.is_empty()

    for verb_index, verb in verbs {
      invariant every event in events { @allows(event, people) }
      invariant every earlier in people[..person_index] { @notes_any_aside(events, earlier) }
      invariant if verbs[..verb_index].has(:stands_aside) { @notes_any_aside(events, person) }
      invariant verb_index == 0 or not events.is_empty()

      events.append(verb.done_by(person, @items))
    }
  }

  events
}

spec fn Predicate.is_aside(self) -> Bool {
  @verbs.has(:stands_aside) or (@verbs.has(:declares) and @verbs.has(:leaves))
}

spec fn Predicate.notes_any_aside(self, events: [Event], person: Person) -> Bool {
  not @is_aside() or every item in @items { events.has(:stands_aside(person, item)) }
}

// Nobody comes, goes or has an interest unless the line names them and says so.
spec fn Predicate.allows(self, event: Event, people: [Person]) -> Bool {
  match event {
    :arrives(person) => people.has(person) and @verbs.has(:arrives)
    :leaves(person) => people.has(person) and @verbs.has(:leaves)
    :stands_aside(person, item) => people.has(person) and @items.has(item) and @is_aside()
    :declares(person, item) =>
      people.has(person) and @items.has(item) and @verbs.has(:declares) and not @verbs.has(:leaves)
    :speaks(person) | :finishes(person) | :moves(person) | :amends(person) | :seconds(person) =>
      people.has(person)
    else => false
  }
}

fn read_predicate(text: Str) -> Predicate? {
  claim if succeeds and result is some(found) {
    not found.verbs.is_empty() and not found.items.is_empty()
  }

  var predicate = Predicate {}, numbers = List<Text>(), is_list = false, comes_back_later = false
  for clause in split_list(as_seen(text)) {
    if not numbers.is_empty() and looks_like_number(clause) {
      numbers.push(clause)
      continue
    }

    (phrase, named) = cut_item(clause)
    verb = try verb_named(phrase)
    predicate.verbs.push(verb)
    (noun, number) = named else continue
    comes_back_later = verb == :arrives and predicate.verbs.size > 1

    // The items apply to the whole line, so a second list of them would be misread.
    if not numbers.is_empty() { return none }
    numbers.push(number)
    is_list = noun == "items"
  }

  // All of a line's deeds happen at its time, which "leaves and returns for item 5" doesn't mean.
  if comes_back_later { fail unreadable("Give the return a timed line of its own.") }

  // The numbers are judged last, since until now these words might have been a speech's.
  for typed in numbers {
    if is_list { refuse_range(typed) }
    predicate.items.push(read_number(typed))
  }

  if predicate.items.is_empty() { predicate.items.push(none) }
  if predicate.verbs.is_empty() { none } else { predicate }
}

// Takes "for item 5" or "in items 5" off the end of a clause, and gives its noun and its number.
fn cut_item(clause: Str) -> (Text, (Text, Text)?) {
  words = clause.words().list()
  if words.size > 3 and words[words.size - 3..] is ["for" | "in" | "on", noun, last] {
    if noun is "item" | "items" and looks_like_number(last) {
      return (words[..words.size - 3].join(" "), (noun, last))
    }
  }

  (clause, none)
}

// A line that's read gives at least one event, and never the stand-in for one that can't be.
pub spec fn says_something(events: [Event]) -> Bool {
  not events.is_empty()
    and every event in events { event is not (:unreadable | :present(:unreadable)) }
}

// The harm to rule out is a member who walks out being minuted as having only declared.
pub spec fn nobody_only_declares_and_leaves(events: [Event]) -> Bool {
  every event in events {
    not (event is :declares(person, _) and events.has(:leaves(person)))
  }
}
