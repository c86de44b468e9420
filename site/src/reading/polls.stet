// Reads what follows "Vote:". A count is read whole or refused, so that no ballot is dropped.
import ../rules/notes { Ballots, Decision, Poll, Tally }
import ../rules/votes
import ./wording { Unreadable, simplified, split_list, unreadable }

type Side = ayes | noes | abstentions
type Part = count(Side, Ballots) | casting(Decision) | declared(Decision)

// Reads "7 for, 3 against, 1 abstaining", "7-3-1" or "carried".
pub fn read_poll(text: Str) -> Poll {
  var counts = Map<Side, Ballots>(), casting: Decision? = none, declared: Decision? = none
  for part in split_list(simplified(text)).flat_map(piece => read_parts(piece)) {
    match part {
      :count(side, ballots) if not counts.has(side) => counts[side] = ballots
      :casting(decision) if casting is none => casting = decision
      :declared(decision) if declared is none => declared = decision
      else => fail unreadable("This vote gives the same thing twice.")
    }
  }

  if counts.is_empty() and casting is none { return :uncounted(declared else fail how_to_write()) }

  poll = Poll.counted(Tally {
    ayes: counts.get(:ayes) else fail how_to_write(),
    noes: counts.get(:noes) else 0,
    abstentions: counts.get(:abstentions) else 0,
    casting,
  })

  if declared is some(decision) and votes.result_of(poll) != votes.result_of(:uncounted(decision)) {
    fail unreadable("The count doesn’t agree with “{decision.name}”.")
  }

  poll
}

fn how_to_write() -> Unreadable {
  unreadable("This vote can’t be checked. Write it as “Vote: 7 for, 3 against, 1 abstaining”.")
}

fn read_parts(piece: Str) -> List<Part> {
  if verdict(piece) is some(part) { return [part] }
  if read_count(piece) is some(part) { return [part] }

  numbers = piece.replace("–", "-").split('-').list().map(number => read_ballots(number.trim()))
  if not (2 <= numbers.size <= 3) { fail how_to_write() }
  List.filled_by(numbers.size, i => Part.count(Side.all[i], numbers[i] else fail how_to_write()))
}

// Reads "7 for" or "for 7".
fn read_count(piece: Str) -> Part? {
  (first, after) = piece.cut(' ')
  if read_ballots(first) is some(ballots) { return :count(try side_named(try after), ballots) }

  (before, last) = piece.cut_last(' ')
  :count(try side_named(before), try read_ballots(try last))
}

fn read_ballots(word: Str) -> Ballots? {
  if word is "none" | "nil" { 0 } else { Ballots.of(try word.parse_digits(10)) }
}

table side_named(words: Str) -> Side? {
  "for" or "in favour" or "in favor" or "ayes" => :ayes
  "against" or "noes"                          => :noes
  "abstaining" or "abstained" or "abstain" or "abstention" or "abstentions" => :abstentions
  else                                         => none
}

table verdict(words: Str) -> Part? {
  "carried" or "agreed" or "passed" or "unanimous" or "carried unanimously" => :declared(:carried)
  "lost" or "defeated"   => :declared(:lost)
  "casting vote for"     => :casting(:carried)
  "casting vote against" => :casting(:lost)
  else                   => none
}
