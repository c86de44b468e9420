// The notes' ways in and out of the page. Whatever would replace some work asks first.
import browser
import widgets/dialog
import widgets/toasts
import ./desk
import ./findings
import ./navigation

// A day's notes are a small part of this, so a larger file was chosen by mistake.
const largest_file = 500_000

pub action open_file(file: File) {
  skip if running

  if Files.size(file) > largest_file {
    return refuse("That file is too large to be a meeting’s notes.")
  }

  text = await Files.read_text(file)
    else return refuse("That file isn’t plain text. Paste its words in instead.")
  if desk.has_own_notes and not await may_replace("Replace your notes with this file?", "Replace") {
    return
  }

  navigation.open_meeting(:own)
  desk.write(text)
}

pub action restore_example() {
  skip if running

  if await may_replace("Undo your changes to this meeting?", "Undo changes") {
    desk.write(desk.source.original)
  }
}

pub fn download(text: Str, what: Str) {
  Files.download(File([text], "{findings.title} {what}.txt"))
}

pub fn download_csv(text: Str, what: Str) {
  Files.download(File([text], "{findings.title} {what}.csv", type: "text/csv"))
}

fn may_replace(question: Str, answer: Str) -> Bool {
  await dialog.confirm(
    question,
    detail: "What’s there now will be lost.",
    accept: answer,
    is_destructive: true,
  )
}

fn refuse(why: Str) { toasts.show(why, kind: :error) }
