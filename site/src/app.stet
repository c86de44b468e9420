// Lays out a committee meeting from its clerk's notes.
import widgets/tooltips { Tooltips }
import ./state/findings
import ./timeline/timeline { Timeline }

view Page() {
  <div class="app">
    <header class="masthead">
      <hgroup>
        <h1>{findings.record.heading.title else "Untitled meeting"}</h1>
        <p>{findings.record.heading.date else ""}</p>
      </hgroup>
    </header>
    <main><Timeline/></main>
    <Tooltips/>
  </div>
}
