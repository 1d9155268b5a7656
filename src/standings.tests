// Two workers on one day, for the tests of the rule for overtaking and of the search for it.
import ./seniority { Joining, Standing }

pub const senior = Standing {
  grade: 0,
  hours: 4000,
  hired: 10,
  joined_grade: Joining { is_newcomer: true, day: 50 },
  rate: 2100,
  rate_before: 2100,
  placed_by: none,
}

pub const junior = Standing { ..senior, hired: 11, rate: 2101 }

// Each differs from `junior` in one way, and so doesn't overtake.
pub const near_misses: List<Standing> = [
  Standing { ..junior, hired: 10 },
  Standing { ..junior, rate: 2100 },
  Standing { ..junior, grade: 1 },
  Standing { ..junior, hours: 3750 },
  Standing { ..junior, rate_before: 2101 },
]
