import server/scenarios { anonymous, kill, start }
import ./testing/scenes { maintainer, put_region, with_server }

with scenarios

test "a region's needs can be changed, and survive a crash" {
  with_server(() => {
    expect put_region("eu", 2, 500).status() == 200
    expect put_region("eu", 3, 700).status() == 200
    kill()
    start([])
    expect maintainer().get("/regions").body
      == `{"regions":[{"name":"eu","min_volunteers":3,"launch_downloads":700}]}`
  })
}

test "a region needs a maintainer, a plain name and at least one volunteer" {
  with_server(() => {
    expect anonymous().put("/regions/eu", `{"min_volunteers":1,"launch_downloads":0}`).status()
      == 401
    expect put_region("EU").status() == 404
    expect put_region("eu", min_volunteers: 0).status() == 400
    expect maintainer().get("/regions").int_at("regions.size") == 0
  })
}

test "there can be 100 regions and no more" {
  with_server(() => {
    for number in 0..100 { expect put_region("r{number}").status() == 200 }
    expect put_region("another").status() == 409
  })
}
