// The items of business, with a bar for each time that one was taken up.
import ../report/agenda { Item }
import ../rules/clock { duration_text }
import ../state/findings
import ../state/selection
import ./parts { Bar, Lane }
import ./stage { StageButton }

pub view AgendaLane() {
  <Lane label="Agenda" class="agenda-lane">
    for item in findings.items {
      for index, sitting in item.sittings key index {
        <Bar span={sitting} class="sitting tone-{findings.tone_of(item.number)}">
          <Sitting item={item} index={index}/>
        </Bar>
      }
    }
  </Lane>
}

view Sitting(item: Item, index: Size) {
  part = if index == 0 { "" } else { ", part {index + 1}" }

  <StageButton
    class="sitting-label"
    aria-label="{item.label()}{part}"
    aria-pressed={selection.item?.number == item.number}
    data-tip="{item.label()} ({duration_text(item.minutes)})"
    on.press={selection.select_item(item.number)}
  >
    <b class.long={item.number.size > 1}>{item.number}</b>
    <span>
      if index > 0 { "Resumed: " } {item.title}
    </span>
  </StageButton>
}
