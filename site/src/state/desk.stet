// The notes that are open. The clerk's own are saved apart from the invented meetings, so trying
// one of those never costs her any work.
import json { Json }
import storage
import ../examples/examples
import ../reading/record { with_line_feeds, with_quorum }
import ../rules/quorum { Quorum }

pub table Source | label: Str                         | original: Str {
  own            | "My notes"                         | ""
  council        | "Town council, six hours"          | examples.council
  allotments     | "Allotments committee, 40 minutes" | examples.allotments
}

Source is Json

// The texts that have been edited, by the names of their sources.
data Saved { texts: Map<Text, Text> = Map() }
Saved is Json

live store = storage.slot("notes", Saved {})

// Each tab has its own choice. Until it's made, a clerk who has notes of her own comes back to
// them.
live choice = storage.slot<Source?>("source", none, area: :tab, shows_notice: false)

pub live has_own_notes = not text_of(:own).is_blank()
pub live source: Source = @choice.value else if @has_own_notes { :own } else { :council }
pub live text = with_line_feeds(text_of(@source))

fn text_of(wanted: Source) -> Text { @store.value.texts.get(wanted.name) else wanted.original }

pub fn open(wanted: Source) { @choice.set(wanted) }

pub fn write(new_text: Str) {
  name = @source.name
  open(@source)
  @store.change(saved => saved.texts[name] = new_text)
}

pub fn set_quorum(needed: Quorum) { write(with_quorum(@text, needed)) }
