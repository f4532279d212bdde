// Made-up histories whose truth is known, for judging the seasonal adjustment.
import random
import ./samples { reading_at, trail_of }
import ./trail { Trail }

// `jitter` is the most that a month strays from the trend, as a share of it. `missing` is the share
// of months that are left out.
pub data Recipe { years: Int, jitter: F64 = 0.0, crashes: Int = 0, missing: F64 = 0.0 }

pub data History { truth: Trail, reported: Trail }

// Returns a measure's true figures, and its season. It grows or shrinks by up to 2% a month, and
// each calendar month is up to about 30% high or low.
fn measure(edit rng: random.Rng, months: Int, recipe: Recipe) -> (List<F64>, List<F64>) {
  growth = 0.02 * either_way(edit rng)
  strength = 0.3 * rng.float()
  swing = List.filled_by(12, _ => 1.0 + strength * either_way(edit rng))
  crashes = List.filled_by(recipe.crashes, _ => crash(edit rng, months))
  figures = List.filled_by(months, month => {
    left = crashes.map(each => each[month]).min() else 1.0
    1000.0 * (1.0 + growth).powi(month) * left * (1.0 + recipe.jitter * either_way(edit rng))
  })

  (figures, swing.map(factor => factor * 12.0 / swing.sum()))
}

fn either_way(edit rng: random.Rng) -> F64 { 2.0 * rng.float() - 1.0 }

// Returns the share that's left in each month. Up to 60% is lost within three months, and after up
// to half a year at the bottom it comes back within a year and a half.
fn crash(edit rng: random.Rng, months: Int) -> List<F64> {
  (start, depth) = (rng.below(months), 0.2 + 0.4 * rng.float())
  (fall, stay, recovery) = (rng.between(1, 3), rng.between(0, 6), rng.between(1, 18))
  List.filled_by(months, month => {
    falling = F64(month - start + 1) / F64(fall)
    rising = F64(start + fall + stay + recovery - 1 - month) / F64(recovery)
    1.0 - depth * min(falling, rising).clamp(0.0, 1.0)
  })
}

// Every calendar month appears at least `recipe.years` times, and the history ends within a year of
// that.
pub fn history(seed: u64, recipe: Recipe) -> History {
  var rng = random.new(seed), offsets = List<Int>(), counts = [0; 12], months = 0
  var extra = rng.below(12)
  loop {
    if counts.all(count => count >= recipe.years) {
      if extra == 0 { break }
      extra -= 1
    }

    if not rng.chance(recipe.missing) {
      offsets.push(months)
      counts[months % 12] += 1
    }

    months += 1
  }

  (applicants, applicant_season) = measure(edit rng, months, recipe)
  (openings, opening_season) = measure(edit rng, months, recipe)
  History {
    truth: trail_of(offsets.map(at => reading_at(at, applicants[at], openings[at]))),
    reported: trail_of(offsets.map(at => {
      reading_at(
        at,
        applicants[at] * applicant_season[at % 12],
        openings[at] * opening_season[at % 12],
      )
    })),
  }
}
