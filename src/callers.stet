// The kinds of caller that a handler can take as its first parameter.
import error
import server/http { SignedIn, Staff }
import server/verbs

// In order of rank, since the library knows a role by its number.
pub type Role = manager | admin

pub type Manager = SignedIn<Text>
pub type Admin = Staff<Text>

// The first migration adds a manager's row for the admin, who may run facilities too.
pub const admin_id = 1

// A customer who has a hold's token. The library only lets one in on the routes that are
// `for_holders`, and lets no manager in there.
pub check Holder { pub readonly hold_id: Int }

pub const for_holders = http.Options { caller_kinds: ["holder"] }

pub Holder is verbs.Caller<Text> {
  checks = ["holder"]
  fn admit(take by: SignedIn<Text>, _given: (), edit _tx: verbs.NoDatabase) -> Holder {
    Holder { hold_id: by.id.strip_prefix("hold:")?.to_int() else fail error.forbidden() }
  }
}
