// The stored data, and the rules that every change to it has to follow.
import server/saved_state { Tx }
import server/store
import ./access
import ./values { Downloads, Name }

pub type VolunteerCount = Int where 1 <= it <= 1_000

// What a region needs before a release may be announced.
pub data Region { min_volunteers: VolunteerCount, launch_downloads: Downloads }

pub type State { pub regions: store.Table<Text, Region> = store.Table() }
pub State is store.Tables

pub const database = saved_state.Database<State>.new()

pub State is saved_state.Stored {
  fn rules(before: State, after: State, edit tx: Tx) {
    // A new table won't compile until it's listed here.
    State { regions } = after

    is_maintainer = tx.role >= access.maintainer_role
    same_setup = regions.all_changes(before.regions, (_, _, _) => false)
    tx.guard_rule("only a maintainer changes the setup", is_maintainer or same_setup)

    tx.guard_rule(
      "there are at most 100 regions",
      regions.size() <= 100,
      message: "There can be at most 100 regions.",
    )
  }
}
