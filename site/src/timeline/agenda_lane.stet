// The items of business, with a bar for each time that one was taken up.
import ../report/agenda { Item }
import ../state/findings
import ./parts { Bar, Lane }

pub view AgendaLane() {
  <Lane label="Agenda" class="agenda-lane">
    for item in findings.items {
      for index, sitting in item.sittings key index {
        <Bar span={sitting} class="sitting tone-{findings.tone_of(item.number)}">
          <Sitting item={item} is_resumed={index > 0}/>
        </Bar>
      }
    }
  </Lane>
}

view Sitting(item: Item, is_resumed: Bool) {
  <div class="sitting-label">
    <b>{item.number}</b>
    <span>
      if is_resumed { "resumed" } else { {item.title} }
    </span>
  </div>
}
