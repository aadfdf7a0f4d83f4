// The three limits on the time that a search may take, from the shortest to the longest.
import error
import tasks
import server/http

// A search only gives way to other callers' work once it has computed for this long, so keep these
// low. It usually runs on past the limit. It's stopped there if the server is too busy, or if it
// reaches the limit just as its memory is being freed. It's then run again under the second limit,
// which it passes long before it ends.
const cpu_before_giving_way = [750ms, 250ms]

// The search route's own limit on CPU time, which can't be caught. No known search reaches it,
// since `compute` has the limit at which one gives way.
pub const search_cpu = 60s

// Any request is stopped after this long, which allows for the largest search. It's set for the
// whole server, because a route's own `time_limit` would turn off that route's `slow`.
pub const request_time = 2m

// Like `request.compute`. The limit is its own and not the request's, so that a stop can be caught.
pub fn compute(request: http.Request, work: pure fn() -> Text) -> Text {
  for cpu in cpu_before_giving_way {
    limits = tasks.Limits { cpu: :total(cpu) }
    return tasks.isolated(limits, () => request.compute(work)) catch tasks.StopReport(stop) {
      match stop.reason {
        :cpu => continue
        :canceled | :shutdown => fail error.unavailable()
        :panic | :memory => fail error.new(500, "the search was stopped")
      }
    }
  }

  fail error.with_retry_after(error.new(429, "too much long-running work is in progress"), 5s)
}
