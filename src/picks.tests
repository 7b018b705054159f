// Checks a sample against pallets that are stacked here one at a time.
fn check_draw(cartons: Cartons, per_pallet: Cartons, sample: Cartons, edit rng: Rng) {
  picks = draw(Layout { cartons, per_pallet }, sample, edit rng)
  expect picks.size == sample
  expect Set.of(picks.map(pick => (pick.pallet, pick.carton))).size == sample

  var left: Int = cartons, pallet = 0, found = 0
  while left > 0 {
    stacked = min(left, per_pallet)
    left -= stacked
    pallet += 1
    here = picks.filter(pick => pick.pallet == pallet)
    expect here.all(pick => 1 <= pick.carton <= stacked)
    expect (here.size * cartons - stacked * sample).abs() < cartons
    found += here.size
  }

  expect found == sample
}

test "every small lot gets a whole sample, spread over its pallets" {
  var rng = random.new(1)
  for cartons in 1..=16 {
    for per_pallet in 1..=17 {
      for sample in 1..=cartons { check_draw(cartons, per_pallet, sample, edit rng) }
    }
  }
}

test "the largest lot gets a whole sample, spread over its pallets" {
  var rng = random.new(2)
  check_draw(1_000_000, each(7001, 999_999, 1_000_000), each(1, 2000), edit rng)
}

test "no carton is a safer place for a defect, even with fewer picks than pallets" {
  sample = each(1, 2, 7)
  var rng = random.new(3), counts = Map<(Int, Int), Int>()
  for _ in 0..10_000 {
    for pick in draw(Layout { cartons: 10, per_pallet: 3 }, sample, edit rng) {
      counts.increment((pick.pallet, pick.carton))
    }
  }

  // The standard deviation is under 50.
  expect counts.size == 10 and counts.all((_, count) => (count - 1000 * sample).abs() < 150)
}

// Two lines take turns to fill the pallets, and one of them is faulty. This is tables.json's
// reduced plan for 6,400 bottles, which accepts 4 defects.
test "a lot in which every other pallet is bad is rejected" {
  var rng = random.new(4)
  for _ in 0..100 {
    picks = draw(Layout { cartons: 6400, per_pallet: 40 }, 80, edit rng)
    expect picks.count(pick => pick.pallet % 2 == 0) > 4
  }
}

// Returns how often each sample came up. A sample has a bit for each carton of the lot.
fn tally_samples(layout: Layout, sample: Cartons, draws: Int, edit rng: Rng) -> Map<Int, Int> {
  var tally = Map<Int, Int>()
  for _ in 0..draws {
    picks = draw(layout, sample, edit rng)
    tally.increment(
      picks.sum(pick => 1 << ((pick.pallet - 1) * layout.per_pallet + pick.carton - 1))
    )
  }

  tally
}

test "no set of bad cartons is missed more often than if each carton were picked on its own" {
  draws = 4000
  var rng = random.new(5)
  for cartons in 1..=8 {
    for per_pallet in 1..=cartons {
      for sample in 1..cartons {
        tally = tally_samples(Layout { cartons, per_pallet }, sample, draws, edit rng)
        for bad in 1..(1 << cartons) {
          misses = tally.map((picked, count) => if (picked & bad) == 0 { count } else { 0 }).sum()
          chance = (1.0 - F64(sample) / F64(cartons)).powi(u8(bad).count_ones())

          // The standard deviation is under 0.008.
          expect F64(misses) / F64(draws) < chance + 0.035
        }
      }
    }
  }
}
