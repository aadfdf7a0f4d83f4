import ./openings { Door }
import ./samples { item, size }

// Few prices make for many ties.
type Price = Int where 1 <= it <= 5
data Sample { price: Price, is_large: Bool }

fn large(price: Price) -> Sample { Sample { price, is_large: true } }
fn small(price: Price) -> Sample { Sample { price, is_large: false } }

// The positions of the fits and of the misses, for a crate that only the large units take.
fn chosen(samples: [Sample], wanted: Size) -> (List<Int>, List<Int>) {
  units = List.filled_by(samples.size, id => {
    room = if samples[id].is_large { size(60, 60, 96) } else { size(36, 36, 36) }
    measurements = Measurements { way: [], door: Door { width: 48, height: 80 }, room }
    Candidate { id, monthly_cents: samples[id].price, measurements }
  })

  found = choose(units.reversed(), [item(size(40, 40, 40))], wanted)
  (found.fits.map(fit => fit.unit.id), found.misses.map(miss => miss.unit.id))
}

test "only the misses that cost less than a fit are kept" {
  expect chosen([small(5), large(4), small(3), large(2), small(1)], 3) == ([3, 1], [4, 2])
  expect chosen([small(2), large(2), large(2)], 1) == ([1], [])
}

test "if nothing fits, every unit is a miss" {
  expect chosen([small(2), small(1)], 3) == ([], [1, 0])
  expect chosen([], 3) == ([], [])
}

test "the fits are the cheapest of all the units that fit" (samples: List<Sample>, wanted: u8) {
  var expected = List<Int>()
  for price in 1..=5 {
    for id, sample in samples {
      if sample == large(price) { expected.push(id) }
    }
  }

  expect chosen(samples, wanted).0 == expected.first_items(wanted)
}
