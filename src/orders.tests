import ./inventory { HeldFile }
import ./testing/samples { bad_hash, folder_of, good_hash, holding, release, start_time }

fn mirror_with(
  take held: Inventory,
  disk_bytes: Allowance = 1000,
  bandwidth_left: Allowance = 1000,
) -> Resources {
  Resources { held, disk_bytes, bandwidth_left }
}

// The orders for a mirror that has never published an index.
fn first_orders(mirror: Resources, take wanted: List<Release>) -> Orders {
  var retention = Retention()
  decide(edit retention, 1, mirror, Assignment { wanted, unwanted: [] }, start_time)
}

// An inventory in which release "a" has a good f0, and this as its f1.
fn with_second_file(file: HeldFile?) -> Inventory {
  var folder = folder_of(release("a", [10]).files)
  if file is some(found) { folder["f1"] = found }
  Map.of_pairs([("a", folder)])
}

test "a release is advertised only if every file has the right size and hash" {
  wanted: List<Release> = [release("a", [10, 20])]
  intact = with_second_file(HeldFile { bytes: 20, sha256: good_hash })
  expect first_orders(mirror_with(intact), wanted).publish.releases == wanted
  for held in [
    with_second_file(HeldFile { bytes: 19, sha256: good_hash }),
    with_second_file(HeldFile { bytes: 20, sha256: bad_hash }),
    with_second_file(none),
  ] {
    expect first_orders(mirror_with(held), wanted).publish.releases.is_empty()
  }
}

test "a release isn't advertised without the bandwidth for one download, but stays on the disk" {
  wanted: List<Release> = [release("big", [5, 20]), release("small", [19])]
  orders = first_orders(mirror_with(holding(wanted), bandwidth_left: 19), wanted)
  expect orders.publish.releases == [wanted[1]] and orders.remove.is_empty()
}

test "an unwanted release leaves the index at once, and the disk after that index has expired" {
  mirror = mirror_with(holding([release("a", [1, 2])]))
  var retention = Retention()
  _ = decide(
    edit retention,
    1,
    mirror,
    Assignment { wanted: [release("a", [1, 2])], unwanted: [] },
    start_time,
  )

  dropped = Assignment { wanted: [], unwanted: ["a"] }
  early = decide(edit retention, 2, mirror, dropped, start_time + 25h - 1ms)
  expect early.publish.releases.is_empty() and early.remove.is_empty()
  expect decide(edit retention, 3, mirror, dropped, start_time + 25h).remove
    == [Removal { release: "a", name: "f0" }, Removal { release: "a", name: "f1" }]
}

fn fetched(mirror: Resources, take wanted: List<Release>) -> List<Text> {
  first_orders(mirror, wanted).fetch.map(fetch => "{fetch.release}/{fetch.file.name}")
}

test "only missing and damaged files are fetched, from the release's source" {
  for second in [none, some(HeldFile { bytes: 20, sha256: bad_hash })] {
    orders = first_orders(mirror_with(with_second_file(second)), [release("a", [10, 20])])
    expect orders.fetch.map(fetch => fetch.url) == ["https://example.org/a/f1"]
  }
}

test "a release is fetched only if all of it fits the disk and the bandwidth" {
  wanted: List<Release> = [release("a", [10, 20])]
  expect fetched(mirror_with(Map(), 30, 30), wanted) == ["a/f0", "a/f1"]
  expect fetched(mirror_with(Map(), 29, 30), wanted).is_empty()
  expect fetched(mirror_with(Map(), 30, 29), wanted).is_empty()
}

test "releases share the disk and the bandwidth, in order" {
  wanted: List<Release> = [release("a"), release("b"), release("c")]
  expect fetched(mirror_with(Map(), disk_bytes: 29), wanted) == ["a/f0", "b/f0"]
  expect fetched(mirror_with(Map(), bandwidth_left: 29), wanted) == ["a/f0", "b/f0"]
}

test "a release that's waiting for space isn't overtaken" {
  mirror = mirror_with(holding([release("old", [50])]), disk_bytes: 70)
  expect fetched(mirror, [release("big", [60]), release("small", [10])]).is_empty()
}

test "a damaged file is repaired on a full disk" {
  mirror = mirror_with(with_second_file(HeldFile { bytes: 20, sha256: bad_hash }), disk_bytes: 30)
  expect fetched(mirror, [release("a", [10, 20])]) == ["a/f1"]
}
