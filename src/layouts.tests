// Regions that have settled, for the tests that then disturb them.
import ./rounds { Rounds, Start }
import ./samples { release }
import ./service { Service }
import ./values { Downloads, Name }

// Each mN of m0 to m9 serves release rN. It reports 100 - N downloads of that one, or of every rN.
pub fn one_release_each(take service: Service, reports_all: Bool) -> Rounds {
  releases = List.filled_by(10, at => release("r{at}"))
  downloads: List<(Name, Downloads)> = List.filled_by(10, at => (copy releases[at].version, Downloads(100 - at)))
  starts = List.filled_by(10, at => Start {
    volunteer: "v{at}",
    releases: [releases[at]],
    downloads: if reports_all { downloads } else { [downloads[at]] },
  })

  Rounds(service, releases, starts)
}
