// Runs one seed under several policies.
import parallel
import ./allocator { Policy }
import ./census { Census }
import ./soup { Soup }
import ./soup_settings { Settings }

pub const census_count = 10

// The censuses are evenly spaced, and the last is at the end of the run.
pub data Run { policy: Policy, censuses: List<Census> } where censuses.size == census_count

pub fn Run.last(self) -> read Census { @censuses[census_count - 1] }

// The runs share nothing, so each gets a core of its own. Unlike a study's `cores`, `parallel`
// needs no port, so `uses nothing` covers the whole comparison.
pub fn compare(settings: Settings, policies: [Policy], instructions: Size) -> List<Run>
    uses nothing {
  parallel.map(policies, policy => run(settings, policy, instructions))
}

// `uses nothing` keeps the clock and the system's random numbers out of a run.
pub fn run(settings: Settings, policy: Policy, instructions: Size) -> Run uses nothing {
  var soup = Soup(settings, policy), censuses = List<Census>()
  for number in 1..=census_count {
    soup.run_until(instructions * number / census_count)
    censuses.push(Census.of(soup))
  }

  Run { policy, censuses }
}
