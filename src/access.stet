// Who may do what. Everyone who can sign in works for the one outfitter, as its owner or a guide.
import server/http
import server/saved_state { Tx }
import ./state { State }
import ./trips { Author, Trip }

pub const owner_role = 1

pub type Owner = http.Staff<Text>

// A guide or the owner.
pub type Employee = http.SignedIn<Text>

pub fn is_owner(tx: Tx) -> Bool { tx.role >= owner_role }

pub fn author(tx: Tx) -> Author {
  member = tx.members.get(tx.user_id) else panic("a signed-in caller is a member")
  Author { account: tx.user_id, name: member.name }
}

pub fn may_change(state: State, tx: Tx, trip: Trip) -> Bool {
  is_owner(tx)
    or trip.submitted_by.account == tx.user_id
    or trip.route.party.guides.any(guide => state.people.get(guide)?.account == tx.user_id)
}
