// How much one address may do with holds, each of which makes the database keep something.
import server/http { SignedIn }
import server/rate
import server/verbs
import ./access { Holder }

const new_dates = rate.Rate { name: "new dates", n: 60, per: 1m }

// A hold's customer, whose request counts as one of their address's new dates.
pub check ReschedulingHolder { pub holder: Holder }

pub ReschedulingHolder is verbs.Caller<Text> {
  checks = ["holder"]

  fn enter(_by: SignedIn<Text>, request: http.Request) {
    rate.enforce(new_dates, "{request.source()}")
  }

  fn admit(take by: SignedIn<Text>, given: (), edit tx: verbs.NoDatabase) -> ReschedulingHolder {
    ReschedulingHolder { holder: Holder.admit(by, given, edit tx) }
  }
}
