// How much searching one address may do.
import error
import tasks
import server/http
import server/rate
import server/slots

// Making a hold or replacing its list counts as a search too.
pub const searches = rate.Rate { name: "searches", n: 60, per: 1m }

pub type Searches {}
pub Searches is http.Limit { rate = searches }

// The rate alone would let one address keep every core busy, since a search can take many seconds.
const running_per_address = 2

pub fn in_turn<R>(request: http.Request, search: fn() -> R fails error.Error) -> R {
  slots.run_when_free("search {request.source()}", () => running_per_address, 10s, search)
    else fail error.new(429, "your other searches are still running", code: "too_many_searches")
}
