// Regions of full mirrors in which a file is damaged.
import server/scenarios
import ./layouts { one_release_each }
import ./scenes { maintainer, with_server }

with scenarios

test "one damaged file changes no other mirror's index" {
  set_time_limit(120s)
  reports_all = each(false, true)
  with_server(() => {
    var region = one_release_each(:server, reports_all)
    region.run(24)
    before = region.indexes()
    region.mirrors[0].damage("r0")
    region.watch(3, it => {
      expect it.indexes()[1..] == before[1..]
      expect maintainer().get("/gaps").json_at("gaps")
        == if it.mirrors[0].serves("r0") {
          "[]"
        } else {
          `[{"region":"eu","version":"r0","sent_to":"source"}]`
        }
    })

    expect region.fetched() == ["r0"] and region.serving("r0") == [0]
  })
}
