// Draws a whole meeting, and writes it out as a clerk might. It uses none of the program's code.
import random

pub table Who | full_name: Str | role: Str {
  ash         | "Ann Ash"      | "Chair"
  birch       | "Bo Birch"     | "Deputy"
  cole        | "Cy Cole"      | "Treasurer"
  dale        | "Di Dale"      | "Secretary"
  elm         | "Ed Elm"       | "Ranger"
  fox         | "Flo Fox"      | "Town Clerk"
}

// "1", "2", "2b", "2b(i)", "2.1", "2.10" or "20".
pub type Number = Text

// One item's number, or those of several that are taken together.
pub type Numbers = List<Number>

pub data Count { ayes: Int, noes: Int, abstentions: Int, casting_for: Bool? }

// Each list is in the order of `Who`.
pub data Names { ayes: List<Who>, noes: List<Who>, abstentions: List<Who>, casting_for: Bool? }

pub fn Names.has(self, who: Who) -> Bool { (@ayes + @noes + @abstentions).has(who) }

pub fn Names.count(self) -> Count {
  Count {
    ayes: @ayes.size,
    noes: @noes.size,
    abstentions: @abstentions.size,
    casting_for: @casting_for,
  }
}

pub type Deed =
  | calls(Numbers)
  | ends(Numbers?)
  | recess
  | resume
  | close
  | present(List<Who>)
  | all_except(List<Who>)
  | apologies(List<Who>)
  | arrive(List<Who>)
  | leave(List<Who>)
  | declares(Who, Number?)
  | stands_aside(Who, Number?)
  | walks_out(Who, Number?)
  | speaks(Who)
  | moves(Who)
  | amends(Who)
  | seconds(Who)
  | withdrawn
  | counted(Count)
  | recorded(Names)
  | uncounted(is_carried: Bool)
  | remark
  | nonsense

// The figures of a vote, whether they were written or are those of its names.
pub fn Deed.count(self) -> Count? {
  match self {
    :counted(count) => count
    :recorded(names) => names.count()
    else => none
  }
}

// `at` is in minutes from midnight, and runs on into the next day.
pub data Line { at: Int, deed: Deed, text: Text }

pub data Drawn {
  members: List<Who>,
  quorum: Int?,
  // In the order that they happened, which may not be that of `text`.
  lines: List<Line>,
  text: Text,
}

pub fn clock_text(at: Int) -> Text { "{(at / 60 % 24).zero_pad(2)}:{(at % 60).zero_pad(2)}" }

// A seed, unlike a generated list, gives meetings that are long and well attended, so that votes
// fall on both sides of each limit. A failure shrinks to the fewest lines.
pub type Length = Int where 0 <= it <= 60

pub fn draw(seed: u32, length: Length) -> Drawn {
  var pen = Pen { dice: random.new(seed) }
  member_count = 2 + pen.dice.below(5)
  quorum = if pen.one_in(6) { none } else { some(1 + pen.dice.below(member_count)) }

  var lines = List<Line>(), at = pen.pick([11 * 60 + 50, 18 * 60, 23 * 60 + 50])
  for index in 0..length {
    deed = match index {
      0 if not pen.one_in(4) => Deed.all_except([])
      1 if not pen.one_in(4) => :calls(["1"])
      else => pen.deed()
    }

    at += pen.pick([0, 0, 1, 3])
    lines.push(Line { at, text: "{pen.time(at)} {pen.wording(deed)}", deed })
  }

  heading = [
    "Others: {with_roles(Who.all[member_count..])}",
    if quorum is some(needed) { "Quorum: {needed}" } else { "# No quorum" },
    "Members: {with_roles(Who.all[..member_count])}",
  ].join("\n")

  // The lines of one minute may have been forgotten, and added at the end.
  late = at - pen.dice.below(20)
  body = lines.sorted_by(line => line.at == late).map(line => line.text).join("\n")
  text = if pen.one_in(4) { "{body}\n{heading}" } else { "{heading}\n{body}" }
  Drawn { members: Who.all[..member_count], quorum, lines, text }
}

fn with_roles(people: [Who]) -> Text {
  people.map(who => "{who.full_name} ({who.role})").join(", ")
}

type Pen { dice: random.Rng }

fn Pen.one_in(edit self, chances: Int) -> Bool { @dice.below(chances) == 0 }

fn Pen.pick<T: Copy>(edit self, choices: [T]) -> T { choices[@dice.below(choices.size)] }

fn Pen.either(edit self, one: Str, other: Str) -> Text {
  if @one_in(2) { one } else { other }
}

fn Pen.deed(edit self) -> Deed {
  who = @pick(Who.all)
  few = Who.all.filter(other => other == who or @one_in(8))
  most = Who.all.filter(other => other == who or not @one_in(3))
  number = Text(@pick(["1", "1", "1", "2", "2", "2", "2b", "2b", "2b(i)", "2.1", "2.10", "20"]))
  named = if @one_in(2) { some(number) } else { none }
  match @dice.below(35) {
    0..=2 => :calls(@numbers(number))
    3 => if @one_in(3) { :close } else { :ends(named.map(own => @numbers(own))) }
    4 => :recess
    5 | 6 => :resume
    7 => :present(if @one_in(3) { few } else { most })
    8 | 9 => :all_except(if @one_in(2) { few } else { [] })
    10 => :apologies(few)
    11 | 12 => :arrive(few)
    13 | 14 => :leave(few)
    15 => :declares(who, named)
    16 => if @one_in(2) { :stands_aside(who, named) } else { :walks_out(who, named) }
    17 => :speaks(who)
    18 | 19 => :moves(who)
    20..=22 => :amends(who)
    23 => :seconds(who)
    24 => :withdrawn
    25 => :uncounted(@one_in(2))
    26 => if @one_in(4) { :remark } else { :nonsense }
    27..=29 => :recorded(@voters(if @one_in(2) { few } else { most }))
    else => :counted(Count {
      ayes: @dice.below(4),
      noes: @dice.below(3),
      abstentions: @pick([0, 0, 0, 1, 2]),
      casting_for: if @one_in(4) { some(@one_in(2)) } else { none },
    })
  }
}

// There are few ways to take items together, so that the same ones often come up again.
fn Pen.numbers(edit self, alone: Number) -> Numbers {
  if not @one_in(3) { return [alone] }
  together = @pick(["1 2", "1 2", "1 2", "1 2b 20", "1 2b 20", "2.1 2.10", "2 2b(i)"])
  var numbers = together.words().list().map(number => Text(number))
  @dice.shuffle(edit numbers)
  numbers
}

fn Pen.voters(edit self, people: [Who]) -> Names {
  casting_for = if @one_in(4) { some(@one_in(2)) } else { none }
  var names = Names { ayes: [], noes: [], abstentions: [], casting_for }
  for who in people {
    match @dice.below(5) {
      0 | 1 => names.ayes.push(who)
      2 | 3 => names.noes.push(who)
      else => names.abstentions.push(who)
    }
  }

  names
}

fn Pen.time(edit self, at: Int) -> Text {
  half = if at / 60 % 24 < 12 { "am" } else { "pm" }
  match @dice.below(4) {
    0 => "{(at / 60 + 11) % 12 + 1}.{(at % 60).zero_pad(2)}{@either("", " ")}{half}"
    1 => "[{clock_text(at)}] –"
    else => clock_text(at)
  }
}

fn Pen.wording(edit self, deed: Deed) -> Text {
  match deed {
    :calls([number]) => @either("Item {number}", "ITEM {number.upper_ascii()} resumed.")
    :calls(numbers) => {
      list = @list(numbers)
      @either("Items {list}", "ITEMS {list.upper_ascii()} resumed.")
    }
    :ends(none) => "Item {@either("ends", "adjourned")}"
    :ends(some([number])) => "Item {number} {@either("ends", "adjourned")}"
    :ends(some(numbers)) => "Items {@list(numbers)} {@either("end", "adjourned")}"
    :recess => @either("Recess", "Break: tea")
    :resume => @either("Resume", "Meeting resumed")
    :close => @either("Close", "Meeting closed.")
    :present(people) => "Present: {@names(people)}"
    :all_except([]) => @either("Present: all", "PRESENT: All.")
    :all_except(people) => "Present: all except {@names(people)}"
    :apologies(people) => "Apologies: {@names(people)}"
    :arrive(people) =>
      "{@names(people)} {@pick(["arrives", "arrive", "arrived", "returns", "return", "returned"])}"
    :leave(people) =>
      "{@names(people)} {@pick(["leaves", "leave", "left", "leaves the room", "left the room"])}"
    :declares(who, named) =>
      "{@name(who)} {@either("declares", "declared")} an interest{@about(named)}"
    :stands_aside(who, named) => "{@name(who)} {@either("stands", "stood")} aside{@about(named)}"
    :walks_out(who, named) =>
      "{@name(who)} {@either("stands aside", "declares an interest")}{@about(named)} and leaves"
    :speaks(who) => "{@name(who)}{@pick([" speaks", " spoke", ": Vote: 9 for"])}"
    :moves(who) => "{@name(who)} {@pick(["moves", "moved", "proposes", "proposed"])}"
    :amends(who) =>
      "{@name(who)} {@pick(["amends", "amended", "moves an amendment", "moved an amendment"])}"
    :seconds(who) => "{@name(who)} {@either("seconds", "seconded")}"
    :withdrawn => "Withdrawn"
    :counted(count) => "Vote: {@count(count)}"
    :recorded(names) =>
      "{@either("Recorded vote", "RECORDED  VOTE")}: {@sides(names)}{@either("", ".")}"
    :uncounted(true) => @either("Vote: agreed", "Vote: Carried.")
    :uncounted(false) => @either("Vote: lost", "vote:defeated")
    :remark => "Note: Ash leaves"
    :nonsense => Text(@pick(["Ash levaes", "Asch leaves", "Vote: 9 for, 1 agianst"]))
  }
}

fn Pen.list(edit self, numbers: [Number]) -> Text {
  last = numbers.size - 1
  "{numbers[..last].join(@either(", ", ","))}{@pick([" and ", ", and ", " & ", ", "])}{numbers[last]}"
}

fn Pen.name(edit self, who: Who) -> Text {
  match @dice.below(5) {
    0 => who.full_name
    1 => "Cllr. {who.name.upper_ascii()}"
    2 => "the {who.role}"
    3 => "{who.name} ({who.role})"
    else => who.full_name.cut(' ').0
  }
}

fn Pen.names(edit self, people: [Who]) -> Text {
  gap = @pick([", ", " and ", "; ", " & "])
  people.map(who => @name(who)).join(gap)
}

fn Pen.sides(edit self, names: Names) -> Text {
  var pieces = List<Text>()
  for (word, people) in [
    ("for", names.ayes),
    ("Against", names.noes),
    ("abstaining", names.abstentions),
  ] {
    var written = people.map(who => @name(who))
    @dice.shuffle(edit written)
    if not people.is_empty() {
      pieces.push("{word} {written.join(@pick([", ", " and ", " & "]))}")
    } else if @one_in(2) {
      pieces.push("{word} none")
    }
  }

  @dice.shuffle(edit pieces)
  if names.casting_for is some(is_for) {
    pieces.push(if is_for { "casting vote for" } else { "casting vote against" })
  }

  pieces.join(@either("; ", ";"))
}

fn Pen.about(edit self, named: Number?) -> Text {
  if named is some(number) { " {@pick(["for", "in", "on"])} item {number}" } else { "" }
}

fn Pen.count(edit self, count: Count) -> Text {
  (ayes, noes, abstentions) = (count.ayes, count.noes, count.abstentions)
  numbers = match @dice.below(6) {
    0 | 1 if noes + abstentions == 0 => "{ayes} for"
    0 | 1 if abstentions == 0 => @either("{ayes} for, {noes} against", "{ayes}-{noes}")
    2 => "{ayes}-{noes}-{abstentions}"
    3 => "{ayes} – {noes}, {abstentions} abstained"
    4 => "Against {noes}; abstentions {abstentions} and in favour {ayes}"
    else => "{ayes} for, {noes} against, {abstentions} abstaining"
  }

  casting = match count.casting_for {
    some(true) => ", casting vote for"
    some(false) => ", casting vote against"
    none => ""
  }

  @either(numbers, numbers.replace("0", "none")) + casting
}
