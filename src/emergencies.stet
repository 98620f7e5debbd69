// A landing that a party had to make. It's kept apart from its trip's route and log, so that
// changing those never erases it.
import json { Json }
import time
import server/store
import ./ids { PermitId }
import ./itinerary { Party, Visit }
import ./limits { Problem }
import ./trips { Author }

pub type Story = Text where it.size <= 10_000, "can have at most 10,000 bytes"

// What a guide sends. `party` is those who came ashore, who may not be the whole trip.
pub data Report is Json {
  date: time.Date,
  permit: PermitId? = none,
  overnight: Bool = false,
  party: Party,
  what_happened: Story = "",
}

// `permit` is none on land that needs none of ours. One that the owner has voided, as a mistake,
// stays on record but isn't charged.
pub data Emergency {
  trip: Text,
  date: time.Date,
  permit: PermitId?,
  overnight: Bool,
  party: Party,
  what_happened: Story,
  recorded_by: Author,
  is_void: Bool = false,
}

// The visit that it's charged for, if there is one.
pub fn Emergency.visits(self) -> List<Visit> {
  if @is_void { return [] }
  permit = @permit else return []
  [Visit { permit, date: @date, overnight: @overnight, party: @party }]
}

// An emergency that's sent under an idempotency key has a receipt, by which a retry is known and
// answered. It's found by the sender's account, a hash of their key, and the emergency's id.
pub type ReceiptId = (Text, Text, Text)
pub data Receipt { recorded_at: Moment, warnings: List<Problem> }

pub data EmergencyIndexes { trip: store.Index<Text>, permit: store.Index<PermitId> }

pub EmergencyIndexes is store.Indexes<Text, Emergency> {
  fn add_keys(edit self, _id: Text, emergency: Emergency) {
    @trip.add(emergency.trip)
    if emergency.permit is some(permit) { @permit.add(permit) }
  }
}
