// A query asks about a line that was read, but may not say what the clerk meant. It changes
// nothing in the minutes.
import ../../reading/record { Record }
import ../../rules/motions { Question }
import ./after_the_colon { buried_aside_query, buried_departure_query, speech_query }
import ./decisions { casting_query, question_query, seconding_query }
import ./interests { interest_query, walking_out_query }
import ./items { ending_query, joined_number_query, resumption_query, title_query }
import ./presence { presence_query, roll_call_queries }
import ./timing { outside_item_query, recess_query }

// A note's queries, in the order that they're listed.
pub fn queries_at(record: Record, moment: Size, questions: [Question]) -> List<Text> {
  note = record.meeting.notes[moment]
  asked = [
    presence_query(record, moment),
    interest_query(record, moment),
    walking_out_query(record, moment),
    buried_aside_query(record, moment),
    buried_departure_query(record, moment),
    speech_query(note),
    recess_query(record, moment),
    outside_item_query(record, moment),
    ending_query(record, moment),
    resumption_query(record, moment),
    joined_number_query(record, moment),
    title_query(record, moment),
    question_query(note.event, moment, questions),
    seconding_query(record, moment, questions),
    casting_query(note.event),
  ]
  asked.filter_map(query => query) + roll_call_queries(record, moment)
}
