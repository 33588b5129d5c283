// Sample values for tests.
import ../catalog { File, PositiveFileSize, Release }
import ../inventory { Folder, HeldFile, Inventory }
import ../values { Name, Sha256 }

pub const good_hash: Sha256 = "a".repeat(64)
pub const bad_hash: Sha256 = "b".repeat(64)

pub const start_time = Moment.from_seconds(1_800_000_000)

// Its files are named f0, f1 and so on.
pub fn release(version: Name, sizes: [PositiveFileSize] = [10]) -> Release {
  files =
    List.filled_by(sizes.size, at => File { name: "f{at}", bytes: sizes[at], sha256: good_hash })
  Release { version, source: "https://example.org/{version}/", files }
}

// An inventory with intact copies of all these releases' files.
pub fn holding(releases: [Release]) -> Inventory {
  Map.of(releases, each_release => (copy each_release.version, folder_of(each_release.files)))
}

pub fn folder_of(files: [File]) -> Folder {
  Map.of(files, file => (copy file.name, HeldFile { bytes: file.bytes, sha256: file.sha256 }))
}
