// Queries on recesses, and on business outside any item.
import ../../reading/record { Record }

pub fn recess_query(record: Record, moment: Size) -> Text? {
  scenes = record.meeting.scenes
  match record.meeting.notes[moment].event {
    :speaks(_) | :moves(_) | :amends(_) | :vote(_) if scenes[moment].is_recess =>
      "The meeting is still in recess. Was a “Resume” line missed?"
    :resume if moment == 0 or not scenes[moment - 1].is_recess =>
      "There’s no recess to end. Was a “Recess” line missed?"
    else => none
  }
}

// Business in a recess gets only the query above.
pub fn outside_item_query(record: Record, moment: Size) -> Text? {
  scene = record.meeting.scenes[moment]
  if scene.item is not none or scene.is_recess { return none }
  if record.meeting.notes[moment].event is not (:moves(_) | :amends(_) | :vote(_)) { return none }
  "This is outside any item, so nobody is taken to have stood aside."
}
