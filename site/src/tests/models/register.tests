// A register of who is in the room, kept by hand. It uses none of the program's code.

pub table Who | full_name: Str {
  ash         | "Ann Ash"
  birch       | "Bo Birch"
  cole        | "Cy Cole"
  dale        | "Di Dale"
  elm         | "Ed Elm"
}

pub const members: List<Who> = [:ash, :birch, :cole, :dale]

pub type Names = List<Who> where 1 <= it.size <= 3

pub type Line =
  | listing(Names)
  | everyone
  | all_except(Names)
  | misspelt
  | apologies(Who)
  | arrives(Who)
  | leaves(Who)

pub fn Line.wording(self) -> Text {
  match self {
    :listing(names) => "Present: {names.map(who => Text(who.full_name)).join(", ")}"
    :everyone => "Present: all"
    :all_except(names) => "Present: all except {names.map(who => Text(who.name)).join(" and ")}"
    :misspelt => "Present: Ash, Brich"
    :apologies(who) => "Apologies: {who.name}"
    :arrives(who) => "{who.name} arrives"
    :leaves(who) => "{who.name} leaves"
  }
}

pub fn Line.is_roll_call(self) -> Bool {
  self is :listing(_) | :everyone | :all_except(_) | :misspelt
}

// A whole roll call, or else a single line.
pub data Turn { minute: Int, lines: List<Line> }

pub fn turns_of(steps: [(Line, Bool)]) -> List<Turn> {
  var turns = List<Turn>(), minute = 0
  for (line, is_a_minute_later) in steps {
    if is_a_minute_later { minute += 1 }
    is_joined = turns.last() is some(last)
      and last.minute == minute
      and last.lines[0].is_roll_call()
      and line.is_roll_call()
    if is_joined {
      turns[turns.size - 1].lines.push(line)
    } else {
      turns.push(Turn { minute, lines: [line] })
    }
  }

  turns
}

pub fn room_after(turn: Turn, room: [Who], all_lines: [Line]) -> List<Who> {
  expected = members.filter(who => room.has(who) or not all_lines.has(:apologies(who)))
  given = turn.lines.flat_map(line => match line {
    :listing(names) => names.map(who => who)
    :everyone => expected
    :all_except(names) => expected.filter(who => not names.has(who))
    :arrives(who) => [who]
    else => []
  })

  is_exact = turn.lines[0].is_roll_call() and members.any(who => given.has(who))
  Who.all.filter(who => {
    if is_exact and members.has(who) { return given.has(who) }
    given.has(who) or (room.has(who) and turn.lines[0] != :leaves(who))
  })
}
