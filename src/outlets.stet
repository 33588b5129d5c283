// The mirrors that a downloader can be sent to.
import ./catalog { Source }
import ./charges { Budget }
import ./state { State }
import ./status { Status }
import ./values { Name }

// A mirror that has an address and has checked in.
pub data Outlet { name: Text, volunteer: Name, url: Source, budget: Budget, status: Frozen<Status> }

// This is the mirror as it's stored, with the bandwidth that its last check-in left.
pub spec fn Outlet.is_in(self, state: State, region: Str?) -> Bool {
  state.mirrors.row(@name) is some(mirror)
    and (region is none or mirror.region == region)
    and mirror.volunteer == @volunteer
    and mirror.url == @url
    and state.statuses.row(@name) is some(status)
    and identical(status, @status)
    and @budget.mirror == @name
    and @budget.period.registration == mirror.registration
    and @budget.period.check_in == status.indexes.latest.number
    and @budget.bytes == status.bandwidth_left
}

// Those in the region, or everywhere if it's none.
pub fn find(state: State, region: Str?) -> List<Outlet> {
  claim every outlet in result { outlet.is_in(state, region) }
  claim every name: Text {
    if state.mirrors.row(name) is some(mirror)
        and (region is none or mirror.region == region)
        and mirror.url is not none
        and state.statuses.row(name) is not none {
      any outlet in result { outlet.name == name }
    }
  }

  rows = if region is some(wanted) {
    state.mirrors.all_with_key(it => it.region, wanted).to_list()
  } else {
    state.mirrors.all().to_list()
  }

  rows.filter_map(((name, mirror)) => {
    url = try mirror.url
    status = try state.statuses.get(name)
    Outlet { name, volunteer: mirror.volunteer, url, budget: mirror.budget(name, status), status }
  })
}
