// A region of pretend mirrors that check in by turns, a minute apart, and follow their orders.
import ../catalog { Release }
import ../inventory { HeldFile }
import ../orders { Orders }
import ../retention { Index }
import ../values { Downloads, Name }
import ./pretend { PretendMirror }
import ./samples { bad_hash, holding }
import ./scenes
import ./service { Service }

// How a mirror begins. The releases that it has fill its disk.
pub data Start {
  volunteer: Text,
  releases: List<Release>,
  downloads: List<(Name, Downloads)>,
  bandwidth: Int = 1_000_000,
}

// `fetched` and `removed` have a version for each file, and `ordered` has every version that the
// mirror has been told to fetch. `confirmed` is the index that it named in its last report. One
// that `forgets_usage` reports the same bandwidth whatever it has fetched.
pub data Mirror {
  name: Text,
  machine: PretendMirror,
  fetches_per_hour: Int = 99,
  is_silent: Bool = false,
  forgets_usage: Bool = false,
  checked_in: Moment = Moment.epoch(),
  confirmed: Index? = none,
  last_orders: Orders? = none,
  ordered: Set<Text> = Set(),
  fetched: List<Text> = [],
  removed: List<Text> = [],
}

fn Mirror.check_in(edit self, edit service: Service) {
  if @forgets_usage { @machine.bandwidth_used = 0 }
  @confirmed = @machine.published
  orders =
    service.check_in(@name, @machine.client, @machine.report((@confirmed?.number else 0) + 1))
  @machine.follow(orders, @fetches_per_hour)
  @checked_in = Clock.now()
  for fetch in orders.fetch { @ordered.add(fetch.release) }
  for fetch in orders.fetch.first_items(@fetches_per_hour) { @fetched.push(fetch.release) }
  for removal in orders.remove { @removed.push(removal.release) }
  @last_orders = orders
}

fn offers(index: Index?, version: Str) -> Bool {
  index is some(it)
    and Clock.now() < it.expires
    and it.releases.any(named => named.version == version)
}

pub fn Mirror.advertises(self, version: Str) -> Bool { offers(@machine.published, version) }

pub fn Mirror.serves(self, version: Str) -> Bool {
  Clock.now() < @checked_in + 6h and offers(@confirmed, version) and @advertises(version)
}

pub fn Mirror.damage(edit self, version: Str, file: Str = "f0") {
  @machine.files.get_or_insert(version, Map()).put(file, HeldFile { bytes: 10, sha256: bad_hash })
}

// The mirrors are in the order of their check-ins. `next_round` counts the rounds so far, so with
// the usual `period` it's the hour.
pub data Rounds {
  service: Service,
  mirrors: List<Mirror> = [],
  period: Duration = 1h,
  next_round: Int = 0,
}

// Registers an empty mirror, which takes the last turn.
pub fn Rounds.add_mirror(edit self, volunteer: Str, disk_bytes: Int, bandwidth: Int = 1_000_000) {
  name = "m{@mirrors.size}"
  client = @service.add_mirror(name, volunteer)
  @mirrors.push(Mirror {
    name,
    machine: PretendMirror { client, disk_bytes, monthly_bandwidth: bandwidth },
  })
}

// A new mirror keeps all of its files until about this many hours have passed.
pub const first_day = 26

// The releases were announced over a week ago, and the mirrors have served theirs for
// `hours_served`. The rounds are counted from then.
pub fn Rounds.new(
  take service: Service,
  releases: [Release],
  starts: [Start],
  min_volunteers: Int = 1,
  launch_downloads: Int = 0,
  hours_served: Int = first_day,
) -> Rounds {
  service.set_needs(1, 0)
  for release in releases { service.add(release) }
  first = service.add_mirror("first", "first")
  for number in 1..=2 {
    _ = service.check_in("first", first, scenes.report(number, releases))
  }

  for release in releases { service.announce(release.version) }
  service.remove_mirror("first")
  service.wait(24h * 8)

  var region = Rounds { service }
  for at, start in starts {
    disk_bytes = start.releases.sum(release => release.files.sum(file => file.bytes))
    region.add_mirror(start.volunteer, disk_bytes, start.bandwidth)
    edit machine = region.mirrors[at].machine
    machine.sends_expiry = true
    machine.files = holding(start.releases)
    machine.downloads = Map.of_pairs(start.downloads)
    for _ in 0..2 { region.check_in(at) }
  }

  region.service.set_needs(min_volunteers, launch_downloads)
  region.run(hours_served)
  region.next_round = 0
  region
}

pub fn Rounds.check_in(edit self, at: Int) { @mirrors[at].check_in(edit @service) }

// Runs that many rounds, and calls `check` after every check-in.
pub fn Rounds.watch(edit self, count: Int, check: fn(Rounds)) {
  for _ in 0..count {
    // The extra second keeps the time that calls take from deciding a deadline.
    end = Clock.now() + @period + 1s
    for at in 0..@mirrors.size {
      if not @mirrors[at].is_silent {
        @check_in(at)
        check(self)
      }

      @service.wait(1m)
    }

    @service.wait(end - Clock.now())
    @next_round += 1
  }
}

pub fn Rounds.run(edit self, count: Int) {
  @watch(count, _ => {})
}

// The places of the mirrors that serve this release.
pub fn Rounds.serving(self, version: Str) -> List<Int> {
  List.filled_by(@mirrors.size, at => Int(at)).filter(at => @mirrors[at].serves(version))
}

pub fn Rounds.fetched(self) -> List<Text> { @mirrors.flat_map(mirror => copy mirror.fetched) }
pub fn Rounds.removed(self) -> List<Text> { @mirrors.flat_map(mirror => copy mirror.removed) }

// The versions in each mirror's index.
pub fn Rounds.indexes(self) -> List<Set<Text>> {
  @mirrors.map(mirror => {
    index = mirror.machine.published else panic("every mirror has checked in")
    Set.of(index.releases.map(release => "{release.version}"))
  })
}
