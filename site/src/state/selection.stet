// The item that the clerk is looking at, and what the panel beside the timeline shows.
import ../report/attendance { moments_that_count }
import ../rules/notes { ItemId }
import ./cursor
import ./findings

pub type Details = agenda | checks

pub var details = Details.agenda
var id: ItemId? = none

// This is none if the item has since been edited out of the notes.
pub live item = findings.item_with(@id)

pub fn show_details(wanted: Details) { @details = wanted }

// The chamber goes to the item's start, unless it's showing that item already.
pub fn select_item(chosen: read ItemId?) {
  (@id, @details) = (chosen, :agenda)
  selected = @item else return
  if cursor.moment is some(moment) and findings.meeting.scenes[moment].item == chosen { return }
  cursor.go_to(moments_that_count(findings.meeting, selected)[0])
}

// With no item selected, a step either way starts from that end of the agenda.
pub fn neighbor(step: Int) -> ItemId? {
  position = if @item is some(current) {
    current.position + step
  } else if step > 0 {
    0
  } else {
    findings.items.size - 1
  }

  findings.items.get(position)?.id
}

pub fn step_by(step: Int) {
  if neighbor(step) is some(next) { select_item(next) }
}
