// How long the server has been running. Any start may be on a restored copy of the data, so only
// what has happened since is sure to be on record.
import settings

pub data Startup { at: MonotonicTime }

pub type Uptime = Duration where it >= 0s

pub fn uptime() -> Uptime { Clock.monotonic() - settings.Given<Startup>.get().at }
