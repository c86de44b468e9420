// The items of business, with a bar for each time that one was taken up.
import ../report/agenda { Item }
import ../report/phrases { in_a_list }
import ../rules/clock { duration_text }
import ../state/findings
import ../state/selection
import ./parts { Bar, Lane }
import ./stage { StageButton }

pub view AgendaLane() {
  <Lane label="Agenda" class="agenda-lane">
    for item in findings.items {
      for index, sitting in item.sittings key index {
        <Bar span={sitting} class="sitting tone-{findings.tone_of(item.id)}">
          <Sitting item={item} index={index}/>
        </Bar>
      }
    }
  </Lane>
}

view Sitting(item: Item, index: Size) {
  part = if index == 0 { "" } else { ", part {index + 1}" }
  numbers = in_a_list(item.numbers)

  <StageButton
    class="sitting-label"
    aria-label="{item.label()}{part}"
    aria-pressed={selection.item?.id == item.id}
    data-tip="{item.label()} ({duration_text(item.minutes)})"
    on.press={selection.select_item(item.id)}
  >
    <b class.long={numbers.size > 1} class.several={item.numbers.size > 1}>
      if item.numbers.size > 1 { <i>"Items "</i> } {numbers}
    </b>
    <span>
      if index > 0 { "Resumed: " } {item.title}
    </span>
  </StageButton>
}
