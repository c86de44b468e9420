// The item that the clerk is looking at.
import ../rules/notes { ItemNumber }
import ./findings

var number: ItemNumber? = none

// This is none if the item has since been edited out of the notes.
pub live item = findings.item_numbered(@number)

pub fn select_item(chosen: ItemNumber?) { @number = chosen }

// With no item selected, a step either way starts from that end of the agenda.
pub fn neighbor(step: Int) -> ItemNumber? {
  position = if @item is some(current) {
    current.position + step
  } else if step > 0 {
    0
  } else {
    findings.items.size - 1
  }

  findings.items.get(position)?.number
}
