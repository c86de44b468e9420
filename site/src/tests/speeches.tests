// Compares speaking times with a stopwatch that's run over a drawn meeting.
import ../reading/record { read_record }
import ../rules/notes { ItemId }
import ../rules/timing
import ./models/by_hand { Row, Sheet, work_through }
import ./models/drawn { Length, Numbers, Who, draw }

test "each speaker's minutes in an item are those for which they had the floor" (
  seed: u32,
  length: Length,
) {
  meeting = draw(seed, length)
  (speeches, sheet) = (timing.speeches(read_record(meeting.text).meeting), work_through(meeting))
  for item in Set.of(sheet.rows.map(row => row.item)) {
    id = item.map(numbers => ItemId.of(numbers))
    var minutes = List.filled(Who.all.size, 0)
    for time in timing.speaking_times(speeches.filter(speech => speech.item == id)) {
      minutes[time.speaker] = time.minutes
    }

    expect minutes == stopwatch(sheet, item)
  }
}

fn stopwatch(sheet: Sheet, item: Numbers?) -> List<Int> {
  var minutes = List.filled(Who.all.size, 0), floor: Who? = none, room = List<Who>()
  for row in sheet.rows {
    if floor is some(who) and not speaks_on(who, row, room, sheet.members) { floor = none }
    if row.line.deed is :speaks(who) | :moves(who) | :amends(who) and not row.is_recess {
      floor = who
    }

    if floor is some(who) and row.item == item { minutes[Int(who)] += row.until - row.line.at }
    room = row.room
  }

  minutes
}

fn speaks_on(who: Who, row: Row, room_before: [Who], members: [Who]) -> Bool {
  match row.line.deed {
    :arrive(_) | :apologies(_) | :seconds(_) | :declares(_, _) | :stands_aside(_, _) | :remark =>
      true
    :leave(people) => not people.has(who)
    :walks_out(gone, _) => gone != who
    :all_except(people) if members.all(member => people.has(member)) => false  // It's unreadable.
    :present(_) | :all_except(_) => row.room.has(who) or not room_before.has(who)
    else => false
  }
}
