// Reads what follows "Vote:". A count is read whole or refused, so that no ballot is dropped.
import ../rules/notes { Ballots, Decision, Poll, Side, Tally }
import ../rules/votes
import ./wording { Unreadable, simplified, split_list, unreadable }

type Part = count(Side, Ballots) | casting(Decision) | declared(Decision) | unopposed

// Reads "7 for, 3 against, 1 abstaining", "7-3-1" or "carried".
pub fn read_poll(text: Str) -> Poll {
  // Every piece between the commas is understood, and all that it says is in the result.
  claim if succeeds {
    every piece in split_list(simplified(text)) { has_piece(result, piece) }
  }

  // The harm to rule out is a count in the minutes that the clerk's own word contradicts.
  claim if succeeds and result is :counted(tally) and tally.noes > 0 {
    every piece in split_list(simplified(text)) {
      piece is not ("unanimous" | "carried unanimously")
    }
  }

  pieces = split_list(simplified(text))
  var parts = List<Part>()
  for at, piece in pieces {
    invariant every earlier in pieces[..at] {
      read_parts(earlier) is some(own) and every part in own { parts.has(part) }
    }

    parts.append(read_parts(piece) else fail how_to_write())
  }

  poll_of(parts)
}

fn poll_of(parts: [Part]) -> Poll {
  claim if succeeds {
    every part in parts { has_part(result, part) }
  }

  // The harm to rule out is a ballot that's dropped or made up, which could hide or raise a flag.
  claim if succeeds {
    parts.sum(ballots_in)
      == if result is :counted(tally) { tally.ayes + tally.noes + tally.abstentions } else { 0 }
  }

  claim if succeeds and result is :counted(tally) and tally.casting is some(decision) {
    parts.has(:casting(decision))
  }

  // A reader that refused every count would keep the claims above.
  claim if is_plain_count(parts) { succeeds }

  var counts = Map<Side, Ballots>(), casting: Decision? = none, declared: Decision? = none
  for at, part in parts {
    invariant every earlier in parts[..at] {
      match earlier {
        :count(side, ballots) => counts.get(side) == ballots
        :casting(decision) => casting == decision
        :declared(decision) => declared == decision
        :unopposed => true
      }
    }

    invariant parts[..at].sum(ballots_in)
      == (counts.get(:ayes) else 0) + (counts.get(:noes) else 0) + (counts.get(:abstentions) else 0)
    invariant every side, ballots in counts { parts[..at].has(:count(side, ballots)) }
    invariant if declared is some(decision) { parts[..at].has(:declared(decision)) }

    match part {
      :count(side, ballots) if not counts.has(side) => counts[side] = ballots
      :casting(decision) if casting is none => casting = decision
      :declared(decision) if declared is none => declared = decision
      :unopposed => {}
      else => fail unreadable("This vote gives the same thing twice.")
    }
  }

  if counts.is_empty() and casting is none { return :uncounted(declared else fail how_to_write()) }

  poll = Poll.counted(Tally {
    ayes: counts.get(:ayes) else fail how_to_write(),
    noes: counts.get(:noes) else 0,
    abstentions: counts.get(:abstentions) else 0,
    casting,
  })

  if declared is some(decision) and votes.result_of(poll) != votes.result_of(:uncounted(decision)) {
    fail unreadable("The count doesn’t agree with “{decision.name}”.")
  }

  if parts.has(:unopposed) and (counts.get(:noes) else 0) > 0 {
    fail unreadable("The count doesn’t agree with “unanimous”.")
  }

  poll
}

spec fn has_piece(poll: Poll, piece: Str) -> Bool {
  read_parts(piece) is some(parts) and every part in parts { has_part(poll, part) }
}

spec fn has_part(poll: Poll, part: Part) -> Bool {
  match part {
    :count(:ayes, ballots) => poll is :counted(tally) and tally.ayes == ballots
    :count(:noes, ballots) => poll is :counted(tally) and tally.noes == ballots
    :count(:abstentions, ballots) => poll is :counted(tally) and tally.abstentions == ballots
    :casting(decision) => poll is :counted(tally) and tally.casting == decision
    :declared(:carried) => votes.result_of(poll) == :carried
    :declared(:lost) => votes.result_of(poll) == :lost
    :unopposed => not (poll is :counted(tally) and tally.noes > 0)
  }
}

spec fn ballots_in(part: Part) -> Int {
  if part is :count(_, ballots) { ballots } else { 0 }
}

// Only numbers, with the ayes among them and no side given twice.
spec fn is_plain_count(parts: [Part]) -> Bool {
  parts.any(part => part is :count(:ayes, _)) and every later, part in parts {
    part is :count(side, _)
      and every earlier in 0..later { not (parts[earlier] is :count(other, _) and other == side) }
  }
}

// The claims above trust `read_parts`. This says that it gives each number to its own side.
pub proof fn a_number_goes_to_its_side(ballots: Ballots) {
  claim read_parts("{ballots} for") == [:count(:ayes, ballots)]
  claim read_parts("{ballots} against") == [:count(:noes, ballots)]
  claim read_parts("{ballots} abstaining") == [:count(:abstentions, ballots)]
  claim read_parts("for {ballots}") == [:count(:ayes, ballots)]
  claim read_parts("against {ballots}") == [:count(:noes, ballots)]
  claim read_parts("abstaining {ballots}") == [:count(:abstentions, ballots)]

  prove read_ballots("{ballots}") == ballots
  prove read_ballots("for") is none
  prove "for {ballots}".cut(' ').0 == "for"
  prove "for {ballots}".cut_last(' ').0 == "for"
  prove read_ballots("against") is none
  prove "against {ballots}".cut(' ').0 == "against"
  prove "against {ballots}".cut_last(' ').0 == "against"
  prove read_count("against {ballots}") == :count(:noes, ballots)
  prove read_ballots("abstaining") is none
  prove "abstaining {ballots}".cut(' ').0 == "abstaining"
  prove "abstaining {ballots}".cut_last(' ').0 == "abstaining"
  prove read_count("abstaining {ballots}") == :count(:abstentions, ballots)
}

pub proof fn dashes_go_for_against_abstaining(ayes: Ballots, noes: Ballots, abstentions: Ballots) {
  claim read_parts("{ayes}-{noes}-{abstentions}")
    == [:count(:ayes, ayes), :count(:noes, noes), :count(:abstentions, abstentions)]

  piece = "{ayes}-{noes}-{abstentions}"
  prove every byte in piece.bytes { byte == '-' or '0' <= byte <= '9' }
  prove verdict(piece) is none
  prove read_count(piece) is none
  prove not piece.contains("–")
  prove piece.replace("–", "-") == piece
  prove piece.parts('-')
    == [signed_decimal(ayes), signed_decimal(noes), signed_decimal(abstentions)]
  prove read_ballots("{ayes}".trim()) == ayes
  prove read_ballots("{noes}".trim()) == noes
  prove read_ballots("{abstentions}".trim()) == abstentions
  prove read_dashed_ballots(piece) == [some(ayes), some(noes), some(abstentions)]
}

fn how_to_write() -> Unreadable {
  unreadable("This vote can’t be checked. Write it as “Vote: 7 for, 3 against, 1 abstaining”.")
}

fn read_parts(piece: Str) -> List<Part>? {
  if verdict(piece) is some(parts) { return parts }
  if casting_named(piece) is some(decision) { return [:casting(decision)] }
  if read_count(piece) is some(part) { return [part] }

  match read_dashed_ballots(piece) {
    [some(ayes), some(noes)] => [:count(:ayes, ayes), :count(:noes, noes)]
    [some(ayes), some(noes), some(abstentions)] => [
      :count(:ayes, ayes),
      :count(:noes, noes),
      :count(:abstentions, abstentions),
    ]
    else => none
  }
}

// Reads the numbers between the dashes of "7-3-1".
fn read_dashed_ballots(piece: Str) -> List<Ballots?> {
  piece.replace("–", "-").split('-').list().map(number => read_ballots(number.trim()))
}

// Reads "7 for" or "for 7".
fn read_count(piece: Str) -> Part? {
  (first, after) = piece.cut(' ')
  if read_ballots(first) is some(ballots) { return :count(try side_named(try after), ballots) }

  (before, last) = piece.cut_last(' ')
  :count(try side_named(before), try read_ballots(try last))
}

fn read_ballots(word: Str) -> Ballots? {
  if word is "none" | "nil" { 0 } else { Ballots.of(try word.parse_digits(10)) }
}

table side_named(words: Str) -> Side? {
  "for" or "in favour" or "in favor" or "ayes" => :ayes
  "against" or "noes"                          => :noes
  "abstaining" or "abstained" or "abstain" or "abstention" or "abstentions" => :abstentions
  else                                         => none
}

table verdict(words: Str) -> List<Part>? {
  "carried" or "agreed" or "passed"    => [:declared(:carried)]
  "unanimous" or "carried unanimously" => [:declared(:carried), :unopposed]
  "lost" or "defeated"                 => [:declared(:lost)]
  else                                 => none
}

pub table casting_named(words: Str) -> Decision? {
  "casting vote for"     => :carried
  "casting vote against" => :lost
  else                   => none
}
