// Every item's paragraph and decisions on one sheet, to copy or to print.
import icons { Icon }
import ../panels/check_list { BadLineWarning }
import ../panels/buttons { CopyButton }
import ../panels/decisions { Decisions }
import ../panels/speaking_table { SpeakingTable }
import ../panels/voting_table { VotingRecordSection }
import ../report/agenda { Item }
import ../report/attendance
import ../report/flags { flag_sentences }
import ../report/minutes
import ../state/files
import ../state/findings

pub view MinutesScreen() {
  live text = minutes.minutes_text(findings.record, findings.items, findings.proposals)

  <div class="minutes-screen">
    <div class="minutes-buttons">
      <CopyButton label="Copy the minutes" text={@text}/>
      <button class="ghost small" on.click={files.download(@text, "minutes")}>
        <Icon name={icons.download}/>"Download"
      </button>
      <button class="ghost small" on.click={Window.print()}>
        <Icon name={icons.printer}/>"Print"
      </button>
    </div>
    <article class="minutes">
      <header>
        <h2>{findings.title}</h2>
        <p>
          "Attendance and decisions" if findings.record.heading.date is some(date) { " · {date}" }
        </p>
      </header>
      <BadLineWarning/>
      for item in findings.items { <Section item={item}/> }
      if findings.has_decisions(none) { <OutsideSection/> }
      if not findings.recorded_votes.is_empty() { <VotingRecordSection/> }
    </article>
    <aside class="tone-3">
      <h2>"Speaking times, all items"</h2>
      <SpeakingTable speeches={findings.speeches}/>
    </aside>
  </div>
}

view Section(item: Item) {
  <section class="tone-{findings.tone_of(item.id)}">
    <h3>{item.label()}</h3>
    <p class="paragraph">{attendance.paragraph(findings.record, item)}</p>
    <Decisions item={item.id}/>
  </section>
}

view OutsideSection() {
  <section class="tone-{findings.tone_of(none)}">
    <h3>{minutes.outside_label}</h3>
    <Decisions item={none}/>
    for index, flag in flag_sentences(findings.record, none) key index {
      <p class="flag">{flag}</p>
    }
  </section>
}
