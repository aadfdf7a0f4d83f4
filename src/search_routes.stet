// The route by which a customer searches. It takes a list of belongings, and saves nothing.
import json { Json }
import server/db
import server/http { Anyone }
import server/verbs { Verbs }
import ./items { Belongings, Item, max_list_bytes }
import ./layouts { Placement }
import ./names { Name }
import ./search_limits { Searches }
import ./shortlist { Candidate, Fit, Miss, have_own_ids }
import ./time_limits
import ./trials { Defeat }
import ./vacancies { Vacancy }
import ./views { DefeatView, PlacementView, show_defeats, show_layout }

pub fn add_routes(edit router: http.Router<Text>) {
  options = http.Options {
    max_body: max_list_bytes,
    memory: 512 << 20,
    cpu: time_limits.search_cpu,
    slow: :cut,
  }

  router.with(options, group => group.read("POST /search", search))
}

type FitCount = Int where 1 <= it <= 20

data Search is Json {
  items: Belongings,
  city: Name? = none,
  facility_id: Int? = none,
  max_fits: FitCount = 3,
  skip_misses: Size = 0,
}

const misses_per_reply = 100

// `miss_count` includes the misses that were skipped, and those that are left for a later reply.
data Results is Json { fits: List<FitView>, misses: List<MissView>, miss_count: Int }

fn search(_: Anyone<Searches>, request: http.Request, asked: Search) -> http.Response {
  search_limits.in_turn(request, () => asked.answer(request))
}

fn Search.answer(self, request: http.Request) -> http.Response {
  // The snapshot ends before the packing starts, so that a long search holds no connection.
  rows = db.snapshot(tx => vacancies.find(edit tx, @city, @facility_id))

  // Only what's in `compute` leaves the core to others, so that includes joining the rows and
  // writing the reply.
  http.json(200, time_limits.compute(request, () => json.encode(@results(rows.joined()))))
}

// This shows what `choose` returns for all of the vacant units, so its claims hold of the reply.
fn Search.results(self, vacant: Map<Int, Vacancy>) -> Results {
  proved require every id, unit in vacant { unit.id == id }
  claim never panics
  spec chosen = shortlist.choose(candidates(vacant), @items, @max_fits)
  claim result.fits.size == chosen.fits.size
  claim every at, view in result.fits { view.shows(chosen.fits[at], @items) }
  claim result.miss_count == chosen.misses.size
  claim result.misses.size == min(max(result.miss_count - @skip_misses, 0), 100)
  claim every at, view in result.misses { view.shows(chosen.misses[@skip_misses + at], @items) }
  claim every view in result.fits { identical(vacant.get(view.unit.id), some(view.unit)) }
  claim every view in result.misses { identical(vacant.get(view.unit.id), some(view.unit)) }

  found = shortlist.choose(candidates(vacant), @items, @max_fits)
  misses = found.misses[min(@skip_misses, found.misses.size)..].first_items(misses_per_reply)
  Results {
    fits: found.fits.map(fit => show_fit(fit, vacant[fit.unit.id], @items)),
    misses: misses.map(miss => show_miss(miss, vacant[miss.unit.id], @items)),
    miss_count: found.misses.size,
  }
}

fn candidates(vacant: Map<Int, Vacancy>) -> List<Candidate> {
  proved require every id, unit in vacant { unit.id == id }
  claim have_own_ids(result)
  claim every _, unit in vacant {
    any candidate in result { unit.is_tried_as(candidate) }
  }

  claim every candidate in result {
    vacant.get(candidate.id) is some(unit) and unit.is_tried_as(candidate)
  }

  vacant.map((_, unit) => unit.candidate())
}

data FitView { unit: Vacancy, layout: List<PlacementView> }

spec fn FitView.shows(self, fit: Fit, belongings: [Item]) -> Bool {
  @unit.is_tried_as(fit.unit) and @layout.size == fit.layout.size and every at, shown in @layout {
    Placement { item, block } = fit.layout[at]
    (shown.item, shown.x, shown.y, shown.z) == (item, block.x, block.y, block.z)
      and shown.size == block.size
      and belongings.get(item)?.name == shown.name
  }
}

fn show_fit(fit: Fit, unit: Vacancy, belongings: [Item]) -> FitView {
  FitView { unit, layout: show_layout(fit.layout, belongings) }
}

data MissView { unit: Vacancy, defeated_by: List<DefeatView> }

spec fn MissView.shows(self, miss: Miss, belongings: [Item]) -> Bool {
  @unit.is_tried_as(miss.unit)
    and @defeated_by.size == miss.defeats.size
    and every at, shown in @defeated_by {
      Defeat { item, pieces, obstacle } = miss.defeats[at]
      (shown.item, shown.pieces) == (item, pieces)
        and belongings.get(item)?.name == shown.name
        and shown.blames(obstacle, @unit.way)
    }
}

fn show_miss(miss: Miss, unit: Vacancy, belongings: [Item]) -> MissView {
  MissView { unit, defeated_by: show_defeats(miss.defeats, unit, belongings) }
}
