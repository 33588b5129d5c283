// The files that a mirror says it has.
import json { Json }
import ./catalog { File, Release }
import ./values { FileSize, Sha256 }

pub data HeldFile { bytes: FileSize, sha256: Sha256 }
pub HeldFile is Json

// A mirror has a folder for each release, named by its version. It may report other folders and
// files too, under any name, since they take up its disk.
pub type Folder = Map<Text, HeldFile>

// The JSON reader stops at a limit on `size`, so millions of folders are never held in memory.
pub type Folders = Map<Text, Folder> where it.size <= 100_000, "must have at most 100,000 folders"

pub type Inventory = Folders
  where it.values().sum(folder => folder.size) <= 100_000, "must have at most 100,000 files"

// The mirror has this file, with the right size and contents.
pub spec fn is_intact(held: Inventory, version: Str, file: File) -> Bool {
  held.get(version) is some(folder)
    and folder.get(file.name) is some(found)
    and found.bytes == file.bytes
    and found.sha256 == file.sha256
}

// The release's files that the mirror lacks, or has a damaged copy of.
pub spec fn lacked(held: Inventory, release: Release) -> [File] {
  release.files.filter(file => not is_intact(held, release.version, file))
}

pub fn missing_files(held: Inventory, release: Release) -> List<File> {
  claim result == lacked(held, release)
  claim every file in result {
    release.files.has(file) and not is_intact(held, release.version, file)
  }

  claim every file in release.files { is_intact(held, release.version, file) or result.has(file) }

  folder = held.get(release.version)
  release.files.filter(file => {
    found = folder?.get(file.name) else return true
    found.bytes != file.bytes or found.sha256 != file.sha256
  })
}

pub fn is_complete(held: Inventory, release: Release) -> Bool {
  claim result == every file in release.files { is_intact(held, release.version, file) }

  missing_files(held, release).is_empty()
}

pub fn intact_count(held: Inventory, release: Release) -> Int {
  claim result == release.files.size - lacked(held, release).size
  claim (result < release.files.size) == not is_complete(held, release)

  release.files.size - missing_files(held, release).size
}

pub fn bytes_in(folder: Folder) -> Int { folder.values().sum(file => file.bytes) }

pub fn folder_size(held: Inventory, version: Str) -> Int {
  claim result
    == if held.get(version) is some(folder) {
      folder.entry_list().sum(file => file.value.bytes)
    } else {
      0
    }

  bytes_in(held.get(version) else return 0)
}

// Every file counts, whether or not it belongs to a release.
spec fn space_taken(held: Map<Text, Folder>) -> Int {
  held.entry_list().sum(folder => folder.value.entry_list().sum(file => file.value.bytes))
}

pub fn bytes_used(held: Inventory) -> Int {
  claim result == space_taken(held)

  held.values().sum(folder => bytes_in(folder))
}

// How much more of the disk is in use once this file has been fetched. It replaces a damaged copy.
pub fn growth(held: Inventory, version: Str, file: File) -> FileSize {
  claim if with_file(held, version, file) returns after {
    result == max(0, space_taken(after) - space_taken(held))
  }

  max(0, file.bytes - (held.get(version)?.get(file.name)?.bytes else 0))
}

// What a mirror has once it has fetched this file. Only `growth`'s claim uses it.
fn with_file(held: Inventory, version: Str, file: File) -> Map<Text, Folder> {
  var after: Map<Text, Folder> = copy held
  after.get_or_insert(version, Map())
    .put(file.name, HeldFile { bytes: file.bytes, sha256: file.sha256 })
  after
}
