// Reads what follows "Recorded vote:". The line is read whole or refused, so that no ballot is
// dropped, counted twice or put on the wrong side.
import ../rules/notes { Ballot, Decision, Person, Side, Tally }
import ./names { find_people_with_roles, without_brackets }
import ./polls { casting_named }
import ./roll { Roll }
import ./wording { simplified, split_at_semicolons, split_list, unreadable }

// One side of the line, such as "for Ash, Birch and Cole".
data Lobby { side: Side, people: List<Person> }

spec fn Lobby.has(self, ballot: Ballot) -> Bool {
  @side == ballot.side and @people.has(ballot.voter)
}

spec fn is_in(lobbies: [Lobby], ballot: Ballot) -> Bool {
  any lobby in lobbies { lobby.has(ballot) }
}

// Reads "for Ash and Birch; against Cole; abstaining none; casting vote for".
pub fn read_recorded_vote(text: Str, roll: Roll) -> Tally {
  claim if succeeds { not result.named.is_empty() and result.counts_its_names() }

  // Everyone named has a ballot on the side that the line gives, and there are no other ballots.
  claim if succeeds {
    every ballot: Ballot {
      result.named.has(ballot)
        == any piece in split_at_semicolons(text) { gives(piece, ballot, roll) }
    }
  }

  pieces = split_at_semicolons(text)
  var lobbies = List<Lobby>(), casting: Decision? = none
  for at, piece in pieces {
    invariant every ballot: Ballot {
      is_in(lobbies, ballot) == any earlier in pieces[..at] { gives(earlier, ballot, roll) }
    }

    if casting is not none {
      fail unreadable("A casting vote goes at the end of the line.")
    }

    casting = casting_named(simplified(piece))
    if casting is not none { continue }

    lobby = read_lobby(piece, roll)
    if lobbies.any(other => other.side == lobby.side) {
      fail unreadable("This vote gives “{lobby.side.word}” twice.")
    }

    lobbies.push(lobby)
  }

  Tally.of(ballots_in(lobbies, roll), casting)
}

// Whether a piece of the line begins with this ballot's side, and has its voter among its names.
spec fn gives(piece: Str, ballot: Ballot, roll: Roll) -> Bool {
  (word, some(list)) = piece.cut(' ') else return false
  casting_named(simplified(piece)) is none
    and simplified(word) == ballot.side.word
    and simplified(list) != "none"
    and any name in split_list(list) { roll.is_meant(ballot.voter, without_brackets(name)) }
}

fn read_lobby(piece: Str, roll: Roll) -> Lobby {
  proved require casting_named(simplified(piece)) is none
  claim if succeeds {
    every ballot: Ballot { result.has(ballot) == gives(piece, ballot, roll) }
  }

  (word, after) = piece.cut(' ')
  side = Side.all.first_where(known => known.word == simplified(word))
    else fail unreadable("“{piece}” has no side. Begin it with “for”, “against” or “abstaining”.")
  list = after else fail unreadable("“{piece}” needs some names after it, or “none”.")
  if simplified(list) == "none" { return Lobby { side, people: [] } }

  Lobby { side, people: find_people_with_roles(list, roll, "Anything else can go on a Note line.") }
}

fn ballots_in(lobbies: [Lobby], roll: Roll) -> List<Ballot> {
  claim if succeeds { not result.is_empty() and notes.are_in_roll_order(result) }
  claim if succeeds {
    every ballot: Ballot { result.has(ballot) == is_in(lobbies, ballot) }
  }

  ballots = lobbies
    .flat_map(lobby => lobby.people.map(voter => Ballot { voter, side: lobby.side }))
    .sorted_by(ballot => ballot.voter)
  if ballots.is_empty() { fail unreadable("This vote names nobody.") }

  for later in 1..ballots.size {
    voter = ballots[later].voter
    if voter == ballots[later - 1].voter {
      fail unreadable("{roll.name(voter)} is named twice in this vote.")
    }
  }

  ballots
}
