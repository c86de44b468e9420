// Reads what a timed line says. Its head, before the colon, says what happened, and its words
// follow.
import ../rules/notes { Event, ItemNumber, Listing, Person }
import ./names { brackets_hold_only_role, find_people, find_people_with_roles, without_brackets }
import ./numbers {
  how_to_take_together, looks_like_number, read_listed_number, read_number, refuse_range,
  starts_with_digit, with_plain_dashes,
}
import ./polls { read_poll }
import ./recorded { read_recorded_vote }
import ./resuming { step_for_one, step_for_several }
import ./roll { Roll }
import ./wording {
  Unreadable, as_seen, before_colon, overruns_brackets, simplified, split_list, unreadable,
}

pub fn read_events(head: Str, words: Str, roll: Roll) -> List<Event> {
  claim if succeeds { nobody_only_declares_and_leaves(result) }
  claim if succeeds { says_something(result) }

  // A Vote line is read as its count, or not at all.
  claim if succeeds and simplified(head) == "vote" {
    read_poll(words) returns poll and result == [:vote(poll)]
  }

  // And a Recorded vote line is only a vote, so it brings nobody into the room.
  claim if succeeds and simplified(head) == "recorded vote" {
    read_recorded_vote(words, roll) returns tally and result == [:vote(:counted(tally))]
  }

  // The harm to rule out is a speech that closes the meeting, because of who made it.
  claim every person in 0..roll.people.size {
    if succeeds and roll.is_meant(person, head) and not words.is_empty() {
      every event in result {
        event is not (:recess | :resume | :close | :withdrawal | :remark)
      }
    }
  }

  phrase = simplified(head)
  if procedure(phrase.trim_prefix("meeting ")) is some(event) {
    if words.is_empty() or not roll.could_mean_someone(head) { return [event] }
    fail unreadable("“{head}” is also a name. Write “{head} speaks:” or “Meeting {phrase}:”.")
  }

  match phrase {
    "vote" => [:vote(read_poll(words))]
    "recorded vote" => [:vote(:counted(read_recorded_vote(words, roll)))]
    "present" => [:present(read_present(words, roll))]
    "apologies" => read_names(words, roll).map(person => Event.apologises(person))
    else => read_items_or_deeds(head, words, roll)
  }
}

fn read_items_or_deeds(head: Str, words: Str, roll: Roll) -> List<Event> {
  match as_seen(head).cut(' ') {
    ("item", some(rest)) => [read_item(rest, words)]
    ("items", some(rest)) if starts_with_digit(rest) => [read_items(rest, words)]
    // With no number next, "Items" may yet begin someone's name or role.
    ("items", _) => read_deeds(head, words, roll) catch _ { fail too_few_numbers() }
    else => read_deeds(head, words, roll)
  }
}

// A line that's read gives at least one event, and never the stand-in for one that can't be.
spec fn says_something(events: [Event]) -> Bool {
  not events.is_empty()
    and every event in events { event is not (:unreadable | :present(:unreadable)) }
}

// The harm to rule out is a member who walks out being minuted as having only declared.
spec fn nobody_only_declares_and_leaves(events: [Event]) -> Bool {
  every event in events {
    not (event is :declares(person, _) and events.has(:leaves(person)))
  }
}

// The harm to rule out is a reason that changes who is counted. A line that's read as giving an
// interest is read as just the same events whatever follows its colon.
pub proof fn a_reason_is_never_acted_on(head: Str, reason: Str, other: Str, roll: Roll) {
  claim if read_events(head, reason, roll) returns events
      and events.any(event => event is :declares(_, _) | :stands_aside(_, _)) {
    read_events(head, other, roll) returns same and same == events
  } by {
    prove simplified(head) != "recorded vote"
    prove simplified(head) != "vote"
    prove simplified(head) != "present"
    prove simplified(head) != "apologies"
    prove read_deeds(head, reason, roll) returns deeds
      and deeds.any(event => event is :declares(_, _) | :stands_aside(_, _))
    prove read_deeds(head, reason, roll) returns deeds
      and read_deeds(head, other, roll) returns again
      and again == deeds
  }
}

// What stands in for a line that can't be read.
pub fn unreadable_event(head: Str) -> Event {
  if simplified(head) == "present" { :present(:unreadable) } else { :unreadable }
}

table procedure(phrase: Str) -> Event? {
  "recess" or "break"                     => :recess
  "resume" or "resumes" or "resumed"      => :resume
  "close" or "closes" or "closed"         => :close
  "withdrawn"                             => :withdrawal
  "note" or "open" or "opens" or "opened" => :remark
  else                                    => none
}

// Reads what follows "Item", such as "4", "4 resumed" or "adjourned".
fn read_item(rest: Str, words: Str) -> Event {
  (first, after) = rest.cut(' ')
  number = if looks_like_number(first) { some(read_number(first)) } else { none }
  step = if number is none { rest } else { after else "" }
  if step_for_one(step) == :ends {
    return :ends_item(if number is some(ended) { [ended] } else { none })
  }

  if step.is_empty() and step_for_one(simplified(before_colon(words))) == :ends {
    fail stray_colon("Item {rest}", words)
  }

  if number is some(called) and (step.is_empty() or step_for_one(step) == :resumes) {
    return :calls_item([called])
  }

  advice = "Write an item as “Item 4: Its title”, “Item 4 resumed” or “Item 4 ends”."
  has_another_number = (after else "").words().any(word => starts_with_digit(word))
  fail unreadable(if has_another_number { "{advice} {how_to_take_together}" } else { advice })
}

// Reads what follows "Items", such as "5 and 6", "5, 6 and 7a resumed" or "5 and 6 end".
fn read_items(rest: Str, words: Str) -> Event {
  (list, last) = rest.cut_last(' ')
  step = last else ""
  if step_for_several(step) == :ends { return :ends_item(read_numbers(list)) }
  if step_for_several(step) == :resumes { return :calls_item(read_numbers(list)) }

  numbers = read_numbers(rest)
  if step_for_several(simplified(before_colon(words))) == :ends {
    fail stray_colon("Items {rest}", words)
  }

  :calls_item(numbers)
}

// An item that's left off the list would let in the members who stood aside for it, so the list is
// read whole or refused.
fn read_numbers(list: Str) -> List<ItemNumber> {
  claim if succeeds {
    result == split_list(list).map(with_plain_dashes) and result.size >= 2
  }

  claim if succeeds {
    every later in 0..result.size {
      every earlier in 0..later { result[earlier] != result[later] }
    }
  }

  var numbers = List<ItemNumber>()
  for typed in split_list(list) {
    number = read_listed_number(typed)
    if numbers.has(number) { fail unreadable("Item {number} is given twice.") }
    numbers.push(number)
  }

  if numbers.size < 2 { fail too_few_numbers() }
  if not with_plain_dashes(list).ends_with(numbers[numbers.size - 1]) {
    fail unreadable("The list has to end with a number. {how_to_take_together}")
  }

  numbers
}

fn too_few_numbers() -> Unreadable {
  unreadable("“Items” needs two numbers or more, as in “Items 5 and 6”. For one, write “Item 5”.")
}

// Reads a list of names, "all", or "all except" and a list.
fn read_present(words: Str, roll: Roll) -> Listing {
  phrase = simplified(words)
  missing = match phrase.strip_prefix("all except ") {
    some(names) => read_names(names, roll)
    none if phrase == "all" => List<Person>()
    none => return :named(read_names_present(words, roll))
  }

  members = List.filled_by(roll.member_count, member => Person(member))
  if members.all(member => missing.has(member)) {
    fail unreadable("That leaves nobody from the Members line.")
  }

  :all_except(missing)
}

fn read_names_present(text: Str, roll: Roll) -> List<Person> {
  advice = "Give a later arrival or a departure a timed line of its own."
  find_people_with_roles(text, roll, advice)
}

fn read_names(text: Str, roll: Roll) -> List<Person> {
  if split_list(text).first_where(overruns_brackets) is some(name) {
    fail unreadable("“{name}” can’t be read as one name. Is a comma or a bracket missing?")
  }

  find_people(text, roll)
}

type Verb =
  | arrives
  | leaves
  | declares
  | stands_aside
  | speaks
  | finishes
  | moves
  | amends
  | seconds

table verb_named(phrase: Str) -> Verb? {
  "arrives" or "arrive" or "arrived" or "returns" or "return" or "returned" => :arrives
  "leaves" or "leave" or "left" or "leaves the room" or "left the room" => :leaves
  "declares an interest" or "declare an interest" or "declared an interest" => :declares
  "stands aside" or "stand aside" or "stood aside" => :stands_aside
  "speaks" or "spoke"      => :speaks
  "finishes" or "finished" => :finishes
  "moves" or "moved" or "proposes" or "proposed" => :moves
  "amends" or "amended" or "moves an amendment" or "moved an amendment" => :amends
  "seconds" or "seconded"  => :seconds
  else                     => none
}

fn Verb.done_by(self, person: Person, items: [ItemNumber?]) -> List<Event> {
  claim if not items.is_empty() { says_something(result) }

  match self {
    :arrives => [:arrives(person)]
    :leaves => [:leaves(person)]
    :declares => items.map(item => Event.declares(person, item))
    :stands_aside => items.map(item => Event.stands_aside(person, item))
    :speaks => [:speaks(person)]
    :finishes => [:finishes(person)]
    :moves => [:moves(person)]
    :amends => [:amends(person)]
    :seconds => [:seconds(person)]
  }
}

// What follows the names in "Hale stands aside for items 5 and 6 and leaves".
data Predicate { verbs: List<Verb> = [], items: List<ItemNumber?> = [] }

// To declare an interest and leave, on one line, is to stand aside.
fn Predicate.done_by(self, people: [Person]) -> List<Event> {
  proved require not (people.is_empty() or @verbs.is_empty() or @items.is_empty())
  claim nobody_only_declares_and_leaves(result)
  claim says_something(result)

  // Everyone named stands aside for every item named, if the line says so.
  claim every person in people { @notes_any_aside(result, person) }
  claim every event in result { @allows(event, people) }

  walks_out = @verbs.has(:leaves)
  verbs = @verbs.map(verb => if verb == :declares and walks_out { Verb.stands_aside } else { verb })

  var events = List<Event>()
  for person_index, person in people {
    invariant every earlier in people[..person_index] { @notes_any_aside(events, earlier) }
    invariant person_index == 0 or not events.is_empty()

    for verb_index, verb in verbs {
      invariant every event in events { @allows(event, people) }
      invariant every earlier in people[..person_index] { @notes_any_aside(events, earlier) }
      invariant if verbs[..verb_index].has(:stands_aside) { @notes_any_aside(events, person) }
      invariant verb_index == 0 or not events.is_empty()

      events.append(verb.done_by(person, @items))
    }
  }

  events
}

spec fn Predicate.is_aside(self) -> Bool {
  @verbs.has(:stands_aside) or (@verbs.has(:declares) and @verbs.has(:leaves))
}

spec fn Predicate.notes_any_aside(self, events: [Event], person: Person) -> Bool {
  not @is_aside() or every item in @items { events.has(:stands_aside(person, item)) }
}

// Nobody comes, goes or has an interest unless the line names them and says so.
spec fn Predicate.allows(self, event: Event, people: [Person]) -> Bool {
  match event {
    :arrives(person) => people.has(person) and @verbs.has(:arrives)
    :leaves(person) => people.has(person) and @verbs.has(:leaves)
    :stands_aside(person, item) => people.has(person) and @items.has(item) and @is_aside()
    :declares(person, item) =>
      people.has(person) and @items.has(item) and @verbs.has(:declares) and not @verbs.has(:leaves)
    :speaks(person) | :finishes(person) | :moves(person) | :amends(person) | :seconds(person) =>
      people.has(person)
    else => false
  }
}

fn read_predicate(text: Str) -> Predicate? {
  claim if succeeds and result is some(found) {
    not found.verbs.is_empty() and not found.items.is_empty()
  }

  var predicate = Predicate {}, numbers = List<Text>(), is_list = false, comes_back_later = false
  for clause in split_list(as_seen(text)) {
    if not numbers.is_empty() and looks_like_number(clause) {
      numbers.push(clause)
      continue
    }

    (phrase, named) = cut_item(clause)
    verb = try verb_named(phrase)
    predicate.verbs.push(verb)
    (noun, number) = named else continue
    comes_back_later = verb == :arrives and predicate.verbs.size > 1

    // The items apply to the whole line, so a second list of them would be misread.
    if not numbers.is_empty() { return none }
    numbers.push(number)
    is_list = noun == "items"
  }

  // All of a line's deeds happen at its time, which "leaves and returns for item 5" doesn't mean.
  if comes_back_later { fail unreadable("Give the return a timed line of its own.") }

  // The numbers are judged last, since until now these words might have been a speech's.
  for typed in numbers {
    if is_list { refuse_range(typed) }
    predicate.items.push(read_number(typed))
  }

  if predicate.items.is_empty() { predicate.items.push(none) }
  if predicate.verbs.is_empty() { none } else { predicate }
}

// Takes "for item 5" or "in items 5" off the end of a clause, and gives its noun and its number.
fn cut_item(clause: Str) -> (Text, (Text, Text)?) {
  words = clause.words().list()
  if words.size > 3 and words[words.size - 3..] is ["for" | "in" | "on", noun, last] {
    if noun is "item" | "items" and looks_like_number(last) {
      return (words[..words.size - 3].join(" "), (noun, last))
    }
  }

  (clause, none)
}

// Reads names and then what those people did. A name with only words after it is a speech.
fn read_deeds(head: Str, words: Str, roll: Roll) -> List<Event> {
  head_words = head.words().list()
  for split in 1..head_words.size {
    predicate = read_predicate(head_words[split..].join(" ")) else continue
    people = read_names(head_words[..split].join(" "), roll)
    if people.size > 1 and predicate.verbs.any(verb => verb is :speaks | :moves | :amends) {
      fail unreadable("Only one person can have the floor. Give each a line of their own.")
    }

    return predicate.done_by(people)
  }

  if words.is_empty() {
    fail unreadable(
      "This isn’t one of the things that a note can say. For a remark, begin with “Note:”."
    )
  }

  if read_predicate(before_colon(words)) is not none { fail stray_colon(head, words) }
  [:speaks(read_speaker(head, roll))]
}

fn stray_colon(head: Str, words: Str) -> Unreadable {
  unreadable("Leave out the colon, as in “{head} {words}”.")
}

// Only a role may follow in brackets, or "Cole (stands aside): owns it" would pass for a speech.
fn read_speaker(head: Str, roll: Roll) -> Person {
  person = roll.find(without_brackets(head))
  if not brackets_hold_only_role(head, person, roll) {
    fail unreadable("Only {roll.name(person)}’s role can go in brackets before a speech.")
  }

  person
}
