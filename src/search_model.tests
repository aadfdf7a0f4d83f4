// Draws facilities, ways, vacancies and lists, and judges every search by model_rules.tests.
import json
import keys
import sim
import server/scenarios { anonymous }
import ./model_rules { Results, expect_results }
import ./model_sites { Change, Site, any_search }
import ./scenes

with scenarios
with Keys, keys.KeyChecks = scenes.test_keys()

test "every search is answered by the rules, as managers change their records" (_seed: sim.Seed) {
  set_time_limit(120s)
  scenes.with_server(() => {
    (ann, bo) = (scenes.add_manager("ann"), scenes.add_manager("bo"))
    var sites = [Site(ann, "Dock", "Tulsa"), Site(bo, "Mill", "Reno"), Site(bo, "Yard", "TULSA")]
    for step in 0..10 { sites[Sim.below(3)].apply(:add_unit, "first {step}") }
    for step in 0..25 {
      sites[Sim.below(3)].apply(sim.one_of(Change.all), "later {step}")
      asked = any_search()
      reply = anonymous().post("/search", json.encode(asked))
      expect reply.status() == 200
      expect_results(json.decode_strict<Results>(reply.body), asked, sites.flat_map(Site.vacancies))
    }
  })
}
