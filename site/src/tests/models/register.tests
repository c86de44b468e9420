// Compares who is counted as present with a register that's kept by hand, on generated notes.
import ../../rules/clock { time_text }
import ../helpers { listed_for, record_of }

table Who | full_name: Str {
  ash     | "Ann Ash"
  birch   | "Bo Birch"
  cole    | "Cy Cole"
  dale    | "Di Dale"
  elm     | "Ed Elm"
}

const members: List<Who> = [:ash, :birch, :cole, :dale]

type Names = List<Who> where 1 <= it.size <= 3

type Line =
  | listing(Names)
  | everyone
  | all_except(Names)
  | misspelt
  | apologies(Who)
  | arrives(Who)
  | leaves(Who)

fn Line.wording(self) -> Text {
  match self {
    :listing(names) => "Present: {names.map(who => Text(who.full_name)).join(", ")}"
    :everyone => "Present: all"
    :all_except(names) => "Present: all except {names.map(who => Text(who.name)).join(" and ")}"
    :misspelt => "Present: Ash, Brich"
    :apologies(who) => "Apologies: {who.name}"
    :arrives(who) => "{who.name} arrives"
    :leaves(who) => "{who.name} leaves"
  }
}

fn Line.is_roll_call(self) -> Bool { self is :listing(_) | :everyone | :all_except(_) | :misspelt }

// A whole roll call, or else a single line.
data Entry { minute: Int, lines: List<Line> }

fn entries_of(steps: [(Line, Bool)]) -> List<Entry> {
  var entries = List<Entry>(), minute = 0
  for (line, is_a_minute_later) in steps {
    if is_a_minute_later { minute += 1 }
    is_joined = entries.last() is some(last)
      and last.minute == minute
      and last.lines[0].is_roll_call()
      and line.is_roll_call()
    if is_joined {
      entries[entries.size - 1].lines.push(line)
    } else {
      entries.push(Entry { minute, lines: [line] })
    }
  }

  entries
}

fn room_after(entry: Entry, room: [Who], all_lines: [Line]) -> List<Who> {
  expected = members.filter(who => room.has(who) or not all_lines.has(:apologies(who)))
  given = entry.lines.flat_map(line => match line {
    :listing(names) => names.map(who => who)
    :everyone => expected
    :all_except(names) => expected.filter(who => not names.has(who))
    :arrives(who) => [who]
    else => []
  })

  is_exact = entry.lines[0].is_roll_call() and members.any(who => given.has(who))
  Who.all.filter(who => {
    if is_exact and members.has(who) { return given.has(who) }
    given.has(who) or (room.has(who) and entry.lines[0] != :leaves(who))
  })
}

test "the room and the queries on roll calls agree with the register" (steps: List<(Line, Bool)>) {
  entries = entries_of(steps)
  text = entries
    .flat_map(entry => entry.lines.map(line => "{time_text(entry.minute)} {line.wording()}"))
    .join(" / ")
  (meeting, listed) = (record_of(text).meeting, listed_for(text))
  var room = List<Who>(), lines_read = 0
  for entry in entries {
    (before, first_line) = (room, lines_read + 1)
    room = room_after(entry, before, steps.map(((line, _)) => line))
    lines_read += entry.lines.size

    last_line = meeting.notes[0].line + lines_read - 1
    moment = meeting.notes.find_last_where(note => note.line == last_line) else panic("no note")
    expect Who.all.filter(who => meeting.scenes[moment].present.has(Int(who))) == room

    if not entry.lines[0].is_roll_call() { continue }
    queries = listed.filter(
      why => first_line <= (why.cut(':').0.to_int() else 0) <= lines_read and why.ends_with("?")
    )
    taken_out = members.filter(who => before.has(who) and not room.has(who))
    expect queries == taken_out.map(
      who => "{lines_read}: {who.full_name} was present, but isn’t in this roll call. Was a departure missed?"
    )
  }
}
