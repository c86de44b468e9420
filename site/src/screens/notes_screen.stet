// The notes as text, beside what's wrong with them and how to write them.
import icons { Icon }
import uploads { DropZone, FileButton }
import extra/code_view { CodeField, Mark }
import ../panels/check_list { CheckCount, CheckList }
import ../state/desk
import ../state/files
import ../state/findings
import ./guide { Guide, template }

pub view NotesScreen() {
  <div class="notes-screen">
    <DropZone class="editor" on.files={open_first(value)}>
      <header><p role="status">{summary()}</p><Buttons/></header>
      <div id="notes-box" class="notes-box"><Field key={desk.source}/></div>
    </DropZone>
    <aside>
      if not desk.text.is_blank() {
        <h2>"To check " <CheckCount/></h2>
        <CheckList/>
      }
      <h2>"How to write the notes"</h2>
      <Guide/>
    </aside>
  </div>
}

fn open_first(chosen: [File]) {
  if chosen.first() is some(file) { files.open_file(file) }
}

view Buttons() {
  if desk.source != :own and desk.text != desk.source.original {
    <button class="ghost small" on.click={files.restore_example()}>"Restore the original"</button>
  }
  <FileButton
    class="ghost small"
    accept=".txt,text/plain"
    multiple={false}
    on.files={open_first(value)}
  >
    <Icon name={icons.folder_open}/>"Open a file"
  </FileButton>
  if desk.text.is_blank() {
    <button class="small" on.click={desk.write(template())}>"Start from a template"</button>
  } else {
    <button class="ghost small" on.click={files.download(desk.text, "notes")}>
      <Icon name={icons.download}/>"Download"
    </button>
  }
}

fn summary() -> Text {
  if desk.text.is_blank() {
    return "Paste or type your notes below. They stay in this browser."
  }

  counts = [
    findings.meeting.member_count.with_noun("member", "members"),
    Set.of(findings.items.flat_map(item => item.numbers)).size.with_noun("item", "items"),
    findings.line_ends.size.with_noun("timed note", "timed notes"),
  ]
  counts.join(", ")
}

view Field() {
  var draft = desk.text
  live marks = marks_for(desk.text, findings.checks.filter_map(check => check.line))

  // The quorum's field, a file or another tab can change the notes too.
  task follow_the_desk {
    restart on desk.text

    @draft = desk.text
  }

  <CodeField
    id="notes"
    aria-label="The meeting’s notes"
    placeholder="Members: Ann Ash, Bo Birch, Cy Cole\nQuorum: 2\n18:00 Present: all\n18:00 Item 1: The bandstand"
    value={edit @draft}
    marks={@marks}
    on.input={desk.write(@draft)}
  />
}

fn marks_for(text: Str, line_numbers: [Size]) -> List<Mark> {
  lines = text.lines()
  line_numbers.map(line => Mark { line, start: 0, end: lines[line - 1].size })
}
