// Replays the notes, to find how things stood after each of them.
import ./clock { Minute, Span }
import ./notes { Event, ItemId, ItemNumber, Note, Person }
import ./plain
import ./roll_call { RollCall }

// How things stood from one note until the next.
pub data Scene {
  item: ItemId? = none,
  is_recess: Bool = false,
  present: Set<Person> = Set(),
  speaker: Person? = none,
}

// The item whose time is running, which is none during a recess.
pub fn Scene.item_heard(self) -> read ItemId? {
  if @is_recess { none } else { @item }
}

// The items that each person is noted as standing aside for, without their parts.
type Asides = Map<Person, Set<ItemNumber>>

// There's a scene for each note, at the same position. That position is called a moment.
pub type Meeting {
  pub readonly member_count: Size,
  pub readonly notes: List<Note>,
  pub readonly scenes: List<Scene>,
  asides: Asides,
}
  claim @scenes.size == @notes.size
  claim every moment in 1..@notes.size { @notes[moment - 1].at <= @notes[moment].at }
  claim every moment, scene in @scenes { is_true_to(scene, @notes, @member_count, moment) }
  claim lists_every_aside(@asides, @notes)

spec fn is_true_to(scene: Scene, notes: [Note], member_count: Size, moment: Int) -> Bool {
  scene.item == plain.item_at(notes, moment)
    and scene.is_recess == plain.is_recess_at(notes, moment)
    and every person: Person {
      scene.present.has(person) == plain.is_present_at(notes, member_count, moment, person)
    }
}

spec fn lists_every_aside(asides: Asides, notes: [Note]) -> Bool {
  every person: Person {
    every item: ItemNumber {
      (asides.get(person) is some(items) and items.has(item))
        == plain.is_noted_aside(notes, person, item)
    }
  }
}

// Notes go in order of time. Those in the same minute stay in the order that they were written.
pub fn Meeting.new(member_count: Size, written: [Note]) -> Meeting {
  claim result.member_count == member_count and is_permutation(result.notes, written)
  claim keeps_ties(result.notes, written, (one, other) => one.at < other.at)

  notes = written.sorted_by(note => note.at)
  scenes = replay(notes, member_count)
  Meeting { member_count, asides: find_asides(notes, scenes), scenes, notes }
}

fn replay(notes: [Note], member_count: Size) -> List<Scene> {
  claim result.size == notes.size
  claim every moment, scene in result { is_true_to(scene, notes, member_count, moment) }

  var scenes = List<Scene>(), scene = Scene {}, call = RollCall(notes)
  for moment, note in notes {
    invariant scenes.size == moment and is_true_to(scene, notes, member_count, moment - 1)
    invariant every earlier, past in scenes { is_true_to(past, notes, member_count, earlier) }

    call.follow(notes, member_count, moment, scene.present)
    scene.answer(call, member_count)
    scene.follow(note.event)
    scenes.push(scene)
  }

  scenes
}

// A member that a roll call takes out stops speaking, as one who leaves does.
fn Scene.answer(edit self, call: RollCall, member_count: Size) {
  claim @item == old @item and @is_recess == old @is_recess
  claim every person: Person {
    stays = old @present.has(person) and not (call.takes_out_the_rest and person < member_count)
    @present.has(person) == (call.given.has(person) or stays)
  }

  @present.add_all(call.given)
  if not call.takes_out_the_rest { return }

  left_out = @present.filter(person => person < member_count and not call.given.has(person))
  @present.remove_all(left_out)
  if @speaker is some(person) and left_out.has(person) { @speaker = none }
}

fn Scene.follow(edit self, event: Event) {
  match event {
    :calls_item(numbers) => (@item, @is_recess) = (ItemId.of(numbers), false)
    :ends_item(none) => @item = none
    :ends_item(some(numbers)) if ItemId.of(numbers) == @item => @item = none
    :close => (@item, @is_recess) = (none, false)
    :recess => @is_recess = true
    :resume => @is_recess = false
    :arrives(person) => _ = @present.add(person)
    :leaves(person) => _ = @present.swap_remove(person)
    else => {}
  }

  @speaker = if @is_recess { none } else { speaker_after(event, @speaker) }
}

// A speech goes on through what happens around it, and ends with the next piece of business. So
// does one that's followed by a line that can't be read, which may well be another speech.
fn speaker_after(event: Event, speaker: Person?) -> Person? {
  match event {
    :speaks(person) | :moves(person) | :amends(person) => person
    :finishes(person) | :leaves(person) => if speaker == person { none } else { speaker }
    :arrives(_) | :apologises(_) | :seconds(_) | :remark => speaker
    :declares(_, _) | :stands_aside(_, _) => speaker
    :present(:named(_) | :all_except(_)) => speaker
    else => none
  }
}

// The items that an interest is in: the one that its note names, or else each that's under way.
pub fn items_meant(named: ItemNumber?, scene: Scene) -> List<ItemNumber> {
  if named is some(number) { return [number] }
  if scene.item is some(taken) { taken.numbers } else { [] }
}

// Whether the note at this moment declares someone's interest, or stands them aside, in any of
// these items or in one that it's a part of.
pub fn Meeting.gives_interest(self, moment: Size, person: Person, taken: ItemId) -> Bool {
  (:declares(who, named) | :stands_aside(who, named)) = @notes[moment].event else return false
  who == person and items_meant(named, @scenes[moment]).any(item => taken.touches(item))
}

fn find_asides(notes: [Note], scenes: [Scene]) -> Asides {
  proved require scenes.size == notes.size
  proved require every moment, scene in scenes { scene.item == plain.item_at(notes, moment) }
  claim lists_every_aside(result, notes)

  var asides: Asides = Map()
  for moment, note in notes {
    invariant every person: Person {
      every item: ItemNumber {
        (asides.get(person) is some(items) and items.has(item)) == any earlier in 0..moment {
          notes[earlier].event is :stands_aside(who, named)
            and who == person
            and items_meant(named, scenes[earlier]).has(item)
        }
      }
    }

    :stands_aside(person, named) = note.event else continue
    asides.get_or_insert(person, Set()).add_all(Set.of(items_meant(named, scenes[moment])))
  }

  asides
}

pub fn Meeting.has_stood_aside(self, person: Person, item: read ItemId?) -> Bool {
  claim result == (item is some(taken) and plain.stood_aside(@notes, person, taken))

  item is some(taken)
    and @asides.get(person) is some(noted)
    and noted.any(whole => taken.touches(whole))
}

// The numbers that someone is noted as standing aside for, in the order that they were noted.
pub fn Meeting.asides_of(self, person: Person) -> List<ItemNumber> {
  if @asides.get(person) is some(noted) { noted.keys() } else { [] }
}

// A scene lasts until the next note, and the last one has no length.
pub fn Meeting.span_of(self, moment: Size) -> Span {
  require moment < @notes.size

  Span { from: @notes[moment].at, to: @notes[min(moment + 1, @notes.size - 1)].at }
}

pub fn Meeting.moments(self) -> List<Size> {
  claim result == range_list(0, @notes.size)

  List.filled_by(@notes.size, moment => moment)
}

// A line may give several notes, and this says whether a moment is the last of them.
pub fn Meeting.ends_its_line(self, moment: Size) -> Bool {
  @notes.get(moment + 1)?.line != @notes[moment].line
}

// From the first note to the last, or none if there are no notes.
pub fn Meeting.whole_span(self) -> Span? {
  Span { from: (try @notes.first()).at, to: (try @notes.last()).at }
}

// The moment after the last note of a minute, or the first moment if the minute is too early.
pub fn Meeting.moment_at(self, minute: Int) -> Size {
  max(@notes.partition_point(note => note.at <= minute), 1) - 1
}

pub proof fn an_item_under_way_was_called(meeting: Meeting, moment: Size) {
  require moment < meeting.notes.size
  claim if meeting.scenes[moment].item is some(item) {
    any note in meeting.notes {
      note.event is :calls_item(numbers) and ItemId.of(numbers) == item
    }
  }

  if moment > 0 { an_item_under_way_was_called(meeting, moment - 1) }
}

// The harm to rule out is a member who's counted though a roll call left them out, or the reverse.
pub proof fn a_roll_call_is_exact(meeting: Meeting, moment: Size, member: Person) {
  require moment < meeting.notes.size and member < meeting.member_count
  require plain.ends_call_of_members(meeting.notes, meeting.member_count, moment)
  claim meeting.scenes[moment].present.has(member)
    == plain.is_given(meeting.notes, meeting.member_count, moment, member)
}

// The harm to rule out is a member who's counted though she said that she wouldn't come. If she's
// counted, a line has brought her in by name, and none has said since that she left.
pub proof fn apologies_hold_until_named(meeting: Meeting, moment: Size, member: Person) {
  require moment < meeting.notes.size and plain.sent_apologies(meeting.notes, member)
  claim if meeting.scenes[moment].present.has(member) {
    any named in 0..=moment {
      brings_in_by_name(meeting.notes[named].event, member)
        and every later in named..=moment { meeting.notes[later].event != :leaves(member) }
    }
  }

  if moment > 0 { apologies_hold_until_named(meeting, moment - 1, member) }
}

spec fn brings_in_by_name(event: Event, person: Person) -> Bool {
  event == :arrives(person) or (event is :present(:named(people)) and people.has(person))
}
