// How much searching one address may do.
import error
import tasks
import server/http
import server/rate
import server/slots

// Making a hold or replacing its list counts as a search too.
pub const searches = rate.Rate { name: "searches", n: 60, per: 1m }

pub type Searches {}
pub Searches is http.Limit { rate = searches }

// The rate alone would let one address keep every core busy, since a search can take many seconds.
const running_per_address = 2

pub fn in_turn<R>(request: http.Request, search: fn() -> R fails error.Error) -> R {
  slots.run_when_free("search {request.source()}", () => running_per_address, 10s, search)
    else fail error.new(429, "your other searches are still running", code: "too_many_searches")
}

// Work only gives way to other callers' once it has passed its CPU limit, so keep these low. It's
// stopped there if the server is too busy, or if it reaches the limit just as its memory is being
// freed. It's then run again under the second limit, which it passes long before it ends.
const cpu_limits = [750ms, 250ms]

// Like `request.compute`. The limit is its own and not the request's, so that a stop can be caught.
pub fn compute(request: http.Request, work: pure fn() -> Text) -> Text {
  for cpu in cpu_limits {
    limits = tasks.Limits { cpu: :total(cpu) }
    return tasks.isolated(limits, () => request.compute(work)) catch tasks.StopReport(stop) {
      match stop.reason {
        :cpu => continue
        :canceled | :shutdown => fail error.unavailable()
        :panic | :memory => fail error.new(500, "the search was stopped")
      }
    }
  }

  fail error.with_retry_after(error.new(429, "too much long-running work is in progress"), 5s)
}
