// Who may do what. Everyone who can sign in works for the one outfitter, as its owner or a guide.
import server/http
import server/saved_state { Tx }
import ./trips { Author }

pub const owner_role = 1

pub type Owner = http.Staff<Text>

// A guide or the owner.
pub type Employee = http.SignedIn<Text>

pub fn is_owner(tx: Tx) -> Bool { tx.role >= owner_role }

pub fn author(tx: Tx) -> Author {
  member = tx.members.get(tx.user_id) else panic("a signed-in caller is a member")
  Author { account: tx.user_id, name: member.name }
}
