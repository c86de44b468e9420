// The meeting's name, the way between the screens, the quorum, and the meetings that can be opened.
import icons { Icon }
import widgets/menus
import widgets/tabs
import ../state/desk { Source }
import ../state/findings
import ../state/navigation { Screen }

pub view Masthead() {
  <header class="masthead">
    <hgroup>
      <h1>{findings.title}</h1>
      <p>
        if desk.source != :own { <span class="badge">"Invented meeting"</span> }
        {findings.record.heading.date else ""}
      </p>
    </hgroup>
    <tabs.Tabs
      id="screens"
      aria-label="Screens"
      items={Screen.all}
      selected={navigation.screen}
      on.select={navigation.show(value)}
    >
      view label(screen) { {screen.label} }
    </tabs.Tabs>
    <div class="masthead-tools">
      <label class="quorum-field">
        "Quorum"
        <input
          type="number"
          min="1"
          max="9999"
          value={findings.needed}
          on.change={if value is some(needed) { desk.set_quorum(needed) }}
        />
      </label>
      <MeetingMenu/>
      if desk.source != :own {
        <button class="primary" on.click={navigation.open_meeting(:own)}>
          if desk.has_own_notes { "Back to my notes" } else { "Paste your notes" }
        </button>
      }
    </div>
  </header>
}

view MeetingMenu() {
  <menus.Menu>
    view label() { "Meetings" <Icon name={icons.chevron_down}/> }
    for source in Source.all {
      <menus.RadioItem checked={desk.source == source} on.click={navigation.open_meeting(source)}>
        {source.label}
      </menus.RadioItem>
    }
  </menus.Menu>
}
