// The choices that hold for the whole show.
import ./grouping { SparkLimit }
import ./sharing { RocketCount }

// The other columns are in milliseconds: how long a rocket climbs, and how long before zero the
// first and the last ones burst.
pub table Countdown | seconds: Int | climb: Int | first_burst: Int | last_burst: Int {
  three             | 3            | 1300       | 1600             | 800
  five              | 5            | 2300       | 2400             | 800
  ten               | 10           | 3200       | 3400             | 900
}

// The time from one picture's zero to the next.
pub table Gap | seconds: Int {
  four        | 4
  six         | 6
  eight       | 8
}

pub data Settings {
  limit: SparkLimit = 90,
  countdown: Countdown = :five,
  gap: Gap = :six,
  // How many rockets each picture should have. If this is none, the page chooses.
  rocket_count: RocketCount? = none,
}
