// A request to join, as it's saved. Its key is the household's id and then the circle's, so asking
// again replaces it.
import time { Date }
import server/store
import ./circle { CircleName }

pub type Note = Text where it.char_count() <= 500, "Keep the note to 500 characters."

pub type Status = waiting | withdrawn | welcomed | declined(day: Date, reply: Note)

pub data Request { asked_on: Date, note: Note, status: Status = :waiting }

pub data RequestIndexes { waiting_from: store.Index<Text>, waiting_for: store.Index<Text> }

pub RequestIndexes is store.Indexes<(Text, Text), Request> {
  fn add_keys(edit self, key: (Text, Text), request: Request) {
    if request.status is not :waiting { return }
    (household_id, circle_id) = key
    @waiting_from.add_unique(household_id)
    @waiting_for.add(circle_id)
  }
}

pub type Ending = declined(day: Date, reply: Note) | closed

// What a household is told of a request that ended without a welcome. It has the request's key, but
// is saved apart from it so that it can outlast the circle.
pub data Notice { circle_name: CircleName, ending: Ending }
