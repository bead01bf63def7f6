import random
import ./rules/climate { last_century }
import ./rules/pile
import ./testing/life { Life, first_life }

// A stop's year, census and mineral, in millions of cubic meters.
fn figures(stop: Stop) -> (Int, Census, F64) {
  (stop.world.century() * 100, stop.census, (F64(stop.world.seabed.budget.taken) * 3.6e-6).round())
}

test "a whole life has 26 stops, and its ages can run again from one of them" {
  set_time_limit(40m)
  var life = first_life()
  life.live_until(last_century)
  life.history.pass_century(edit life.world)
  stops = life.history.stops.map(stop => figures(stop.value))
  expect stops.map(stop => stop.0) == [0, 10_000] + List.filled_by(24, k => (k + 1) * 50_000)
  expect stops[8] == (350_000, Census { chapter: :atoll, islets: 12, passes: 6 }, 9459.0)
  expect stops[17].0 == 800_000 and stops[17].1.passes == 6
  expect stops[25] == (1_200_000, Census { chapter: :drowned }, 28_668.0)

  first_time = life.history.stops[9]
  life.go_on_from(8)
  expect life.history.stops.size == 9 and life.history.century == 3500
  life.live_until(4000)
  expect figures(life.history.stops[9].value)
    == (400_000, Census { chapter: :atoll, islets: 6, passes: 6 }, 11_047.0)
  expect life.history.stops[9] == first_time
}

// The tools stay on the map, where the beds are.
fn meddle_until(edit life: Life, edit dice: random.Rng, last: Century) {
  for century in life.history.century + 1..=last {
    for _ in 0..2 { life.meddle(edit dice, beyond_edge: 0) }
    life.live_until(century)
  }
}

fn every_bed(world: World) -> List<List<pile.Bed>> {
  world.seabed.columns.map(column => column.rock.list())
}

test "whatever the viewer does later, a stop keeps every bed, and lives on as it would have" {
  set_time_limit(10m)
  seed = each(2, 3)
  var life = first_life(u16(seed)), dice = random.new(seed)
  meddle_until(edit life, edit dice, 100)

  (beds, choices) = (every_bed(life.world), copy life.history.choices)
  var left_alone = copy life
  left_alone.live_until(500)
  meddle_until(edit life, edit dice, 520)

  expect life.history.stops[2] != left_alone.history.stops[2]
  expect every_bed(life.history.stops[1].world) == beds and life.history.stops[1].choices == choices
  life.go_on_from(1)
  life.live_until(500)
  expect life == left_alone
}

test "the first stop has the swell that was carried over from the last island" {
  choices = Choices { forecast: none, was_sea_bent: true, swell_bearing: 270 }.for_next_island()
  expect choices == Choices { swell_bearing: 270 }
  expect History(World(1), Census {}, choices).last_stop().world.sea.waves.swell.from == 270
}
