// The level of the sea in every century, which the viewer can bend from now on.

pub const last_century = 12_000
pub const lowest_meters = -100
pub const highest_meters = 50

pub type Century = Int where 0 <= it <= last_century

// The year in which a century begins, such as "50,000".
pub fn year_text(century: Century) -> Text { (century * 100).with_commas() }

// Millimeters above where the sea stood at first.
pub type Level = Int where lowest_meters * 1000 <= it <= highest_meters * 1000

// Ice gathers slowly and melts fast, once in a thousand centuries. `ice` is how many meters of sea
// it takes, and `wobble` is the size of the quicker changes on top.
pub table Forecast | label: Str | ice: F64 | wobble: F64 {
  steady           | "Steady"   | 0.0      | 0.0
  gentle           | "Gentle"   | 14.0     | 2.0
  ice_ages         | "Ice ages" | 65.0     | 4.0
}

pub fn to_level(meters: F64) -> Level {
  (meters * 1000.0).round().to_int_clamped(lowest_meters * 1000, highest_meters * 1000)
}

fn ease(share: F64) -> F64 { share * share * (3.0 - 2.0 * share) }

fn Forecast.level(self, century: Int) -> Level {
  cycle = F64(century % 1000) / 1000.0
  cold = min(cycle / 0.75, (1.0 - cycle) / 0.25)
  to_level(@wobble * (F64(century) / 37.0).sin() - @ice * ease(cold))
}

// A pull on the curve is felt for this many centuries each way.
const reach_of_a_pull = 400

pub type Climate { pub readonly levels: List<Level> } where levels.size == last_century + 1

pub fn Climate.new(forecast: Forecast) -> Climate {
  Climate { levels: List.filled_by(last_century + 1, century => forecast.level(century)) }
}

// Pulls the curve like a rope, until it has this level in that century.
pub fn Climate.pull(edit self, now: Century, century: Century, level: Level) {
  claim @levels[max(century, now)] == level
  claim every past in 0..now { @levels[past] == (old @levels)[past] }

  // The sea never goes anywhere that it wasn't sent. Each century only comes nearer to this level.
  claim every other in 0..=last_century {
    was = (old @levels)[other]
    was <= @levels[other] <= level or level <= @levels[other] <= was
  }

  grip = max(century, now)
  lift = level - @levels[grip]
  for other in max(now, grip - reach_of_a_pull)..=min(last_century, grip + reach_of_a_pull) {
    nearness = 1.0 - F64((other - grip).abs()) / F64(reach_of_a_pull)
    unmoved = @levels[other]
    lifted = to_level((F64(unmoved) + F64(lift) * ease(nearness)) / 1000.0)
    @levels[other] = lifted.clamp(min(unmoved, level), max(unmoved, level))
  }

  @levels[grip] = level
}

// Replaces the future with a forecast, which sets out from where the sea is now.
pub fn Climate.follow(edit self, now: Century, forecast: Forecast) {
  claim every past in 0..=now { @levels[past] == (old @levels)[past] }

  today = @levels[now]
  for century in now..=last_century { @levels[century] = forecast.level(century - now) }
  @pull(now, now, today)
}
