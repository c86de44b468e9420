import ../rules/notes { Ballot }
import ./roll { read_participant }
import ./wording { Unreadable }

fn read(sides: Str) -> Tally {
  var people = Roll()
  for name in ["Ann Ash (Chair)", "Bo Birch (Parks; Trees and Paths)", "Cy Cole", "Di Cole"] {
    people.add(read_participant(name), true)
  }

  people.add(read_participant("Oz Oak (Clerk)"), false)
  read_recorded_vote(sides, people)
}

test "the sides come in any order, and the count is the people named" {
  tally = read(
    each(
      "for Ash, Cy and Di; against Oak; abstaining Birch",
      "ABSTAINING Bo (Parks; Trees and Paths);Against the Clerk ; for Di Cole & Chair, Cllr. Cy.",
    )
  )
  expect (tally.ayes, tally.noes, tally.abstentions, tally.casting) == (3, 1, 1, none)
  expect tally.named.map(ballot => ballot.side) == [:ayes, :abstentions, :ayes, :ayes, :noes]
}

test "a side may be left out or say none, and a casting vote may end the line" {
  named = [Ballot { voter: 0, side: :noes }]
  expect read(
    each("against Ash", "for none; against Ash (Chair); abstaining None.", "against Ash;")
  ) == Tally { ayes: 0, noes: 1, named }
  expect read("against Ash; casting vote for").casting == :carried
  expect read("against Ash; Casting vote against.").casting == :lost
}

test "a line that can't be read says why" {
  no_side = "has no side. Begin it with “for”, “against” or “abstaining”."
  only_role = "Only Ann Ash’s role can go in brackets here. Anything else can go on a Note line."
  for (sides, why) in [
    ("", "This vote names nobody."),
    ("for none", "This vote names nobody."),
    ("casting vote for", "This vote names nobody."),
    ("for Ash, Birch; against Ash", "Ann Ash is named twice in this vote."),
    ("for Ash, Chair", "Ann Ash is named twice in this vote."),
    ("for Ash; for Birch", "This vote gives “for” twice."),
    ("against none; against Birch", "This vote gives “against” twice."),
    ("Ash, Birch", "“Ash, Birch” {no_side}"),
    ("for Ash; Birch", "“Birch” {no_side}"),
    ("for; against Ash", "“for” needs some names after it, or “none”."),
    ("for Ash, Fox", "“Fox” isn’t on the Members or Others line."),
    ("for all", "“all” isn’t on the Members or Others line."),
    ("for Ash, against Birch", "“against Birch” isn’t on the Members or Others line."),
    ("for Cole", "“Cole” could be Cy Cole or Di Cole."),
    ("for Ash (by proxy)", only_role),
    ("for Ash (Chair) Birch", only_role),
    ("for Ash (Chair; against Birch", only_role),
    ("casting vote for; for Ash", "A casting vote goes at the end of the line."),
    ("for Ash; casting vote for; casting vote for", "A casting vote goes at the end of the line."),
  ] {
    expect read(sides) fails Unreadable { why: said } and said == why
  }
}
