// Reads what a timed line says. Its head, before the colon, says what happened, and its words
// follow. This file only tells the kinds of line apart, and each kind has a file that reads it.
import ../rules/notes { Event }
import ./deeds { nobody_only_declares_and_leaves, read_deeds, says_something }
import ./item_lines { read_item, read_items, too_few_numbers }
import ./names { read_names }
import ./numbers { starts_with_digit }
import ./polls { read_poll }
import ./present { read_present }
import ./recorded { read_recorded_vote }
import ./roll { Roll }
import ./wording { as_seen, simplified, unreadable }

pub fn read_events(head: Str, words: Str, roll: Roll) -> List<Event> {
  claim if succeeds { nobody_only_declares_and_leaves(result) }
  claim if succeeds { says_something(result) }

  // A Vote line is read as its count, or not at all.
  claim if succeeds and simplified(head) == "vote" {
    read_poll(words) returns poll and result == [:vote(poll)]
  }

  // And a Recorded vote line is only a vote, so it brings nobody into the room.
  claim if succeeds and simplified(head) == "recorded vote" {
    read_recorded_vote(words, roll) returns tally and result == [:vote(:counted(tally))]
  }

  // The harm to rule out is a speech that closes the meeting, because of who made it.
  claim every person in 0..roll.people.size {
    if succeeds and roll.is_meant(person, head) and not words.is_empty() {
      every event in result {
        event is not (:recess | :resume | :close | :withdrawal | :remark)
      }
    }
  }

  phrase = simplified(head)
  if procedure(phrase.trim_prefix("meeting ")) is some(event) {
    if words.is_empty() or not roll.could_mean_someone(head) { return [event] }
    fail unreadable("“{head}” is also a name. Write “{head} speaks:” or “Meeting {phrase}:”.")
  }

  match phrase {
    "vote" => [:vote(read_poll(words))]
    "recorded vote" => [:vote(:counted(read_recorded_vote(words, roll)))]
    "present" => [:present(read_present(words, roll))]
    "apologies" => read_names(words, roll).map(person => Event.apologises(person))
    else => read_items_or_deeds(head, words, roll)
  }
}

fn read_items_or_deeds(head: Str, words: Str, roll: Roll) -> List<Event> {
  match as_seen(head).cut(' ') {
    ("item", some(rest)) => [read_item(rest, words)]
    ("items", some(rest)) if starts_with_digit(rest) => [read_items(rest, words)]
    // With no number next, "Items" may yet begin someone's name or role.
    ("items", _) => read_deeds(head, words, roll) catch _ { fail too_few_numbers() }
    else => read_deeds(head, words, roll)
  }
}

// The harm to rule out is a reason that changes who is counted. A line that's read as giving an
// interest is read as just the same events whatever follows its colon.
pub proof fn a_reason_is_never_acted_on(head: Str, reason: Str, other: Str, roll: Roll) {
  claim if read_events(head, reason, roll) returns events
      and events.any(event => event is :declares(_, _) | :stands_aside(_, _)) {
    read_events(head, other, roll) returns same and same == events
  } by {
    prove simplified(head) != "recorded vote"
    prove simplified(head) != "vote"
    prove simplified(head) != "present"
    prove simplified(head) != "apologies"
    prove read_deeds(head, reason, roll) returns deeds
      and deeds.any(event => event is :declares(_, _) | :stands_aside(_, _))
    prove read_deeds(head, reason, roll) returns deeds
      and read_deeds(head, other, roll) returns again
      and again == deeds
  }
}

// What stands in for a line that can't be read.
pub fn unreadable_event(head: Str) -> Event {
  if simplified(head) == "present" { :present(:unreadable) } else { :unreadable }
}

table procedure(phrase: Str) -> Event? {
  "recess" or "break"                     => :recess
  "resume" or "resumes" or "resumed"      => :resume
  "close" or "closes" or "closed"         => :close
  "withdrawn"                             => :withdrawal
  "note" or "open" or "opens" or "opened" => :remark
  else                                    => none
}
