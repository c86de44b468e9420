import ./clock { Minute }
import ./meeting { Meeting }
import ./notes { Event, Note }

// A meeting of three members. Person 3 is an officer.
pub fn meeting_of(events: [(Minute, Event)]) -> Meeting {
  Meeting(3, events.map(((at, event)) => Note { at, event }))
}
