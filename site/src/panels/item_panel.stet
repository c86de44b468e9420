// All about the selected item: its time, its attendance paragraph, its speakers and its motions.
import icons { Icon }
import ../report/agenda { Item }
import ../report/attendance
import ../rules/clock { duration_text }
import ../state/camera
import ../state/findings
import ../state/selection
import ./buttons { CopyButton, IconButton }
import ./check_list { BadLineWarning }
import ./decisions { Decisions }
import ./speaking_table { SpeakingTable }

pub view ItemPanel(item: Item) {
  live paragraph = attendance.paragraph(findings.record, item)
  live speeches = findings.speeches.filter(speech => speech.item == item.id)
  live has_decisions = findings.has_decisions(item.id)

  <article class="item-panel tone-{findings.tone_of(item.id)}">
    <Buttons item={item}/>
    <h2 id="item-title">{item.label()}</h2>
    <Figures item={item} speech_count={@speeches.size}/>
    <header><h3>"Attendance"</h3><CopyButton label="Copy paragraph" text={@paragraph}/></header>
    <BadLineWarning/>
    <p class="paragraph">{@paragraph}</p>
    <h3>"Speaking times"</h3>
    <SpeakingTable speeches={@speeches}/>
    if @has_decisions {
      <h3>"Motions and votes"</h3>
      <Decisions item={item.id}/>
    }
  </article>
}

view Buttons(item: Item) {
  <div class="item-buttons">
    <button class="ghost small" on.click={selection.select_item(none)}>
      <Icon name={icons.arrow_left}/>"All items"
    </button>
    <button class="ghost small end" on.click={camera.show_span(item.whole_span())}>
      <Icon name={icons.zoom_in}/>"Zoom to item"
    </button>
    <StepButton label="Previous item" step={-1}><Icon name={icons.chevron_left}/></StepButton>
    <StepButton label="Next item" step={1}><Icon name={icons.chevron_right}/></StepButton>
  </div>
}

view StepButton(label: Str, step: Int, children: view()) {
  <IconButton
    label={label}
    disabled={selection.neighbor(step) is none}
    on.click={selection.step_by(step)}
  >
    children()
  </IconButton>
}

view Figures(item: Item, speech_count: Int) {
  live eligible = attendance.eligible_range(
    findings.meeting,
    attendance.moments_that_count(findings.meeting, item),
  )
  (fewest, most) = @eligible
  left_out = item.whole_span().minutes() - item.minutes

  <dl class="figures">
    <div><dt>"Its own time"</dt><dd>{duration_text(item.minutes)}</dd></div>
    if left_out > 0 {
      <div><dt>"Interrupted for"</dt><dd>{duration_text(left_out)}</dd></div>
    }
    <div><dt>"Speeches"</dt><dd>{speech_count}</dd></div>
    <div>
      <dt>"Eligible"</dt>
      <dd>
        if fewest == most { {most} } else { "{fewest}–{most}" }
      </dd>
    </div>
  </dl>
}
