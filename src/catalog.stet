// What a release is made of.
import json { Json }
import ./values { FileName, FileSize, Name, Sha256 }

pub type PositiveFileSize = FileSize where it >= 1

pub data File { name: FileName, bytes: PositiveFileSize, sha256: Sha256 }
pub File is Json

// Some mirrors' file systems take "A.zip" and "a.zip" for one file.
pub type Files = List<File>
  where 1 <= it.size <= 100 and has_distinct_names(it),
    "must be 1 to 100 files with different names"

pub type Source = Text
  where is_source(it),
    "must be an http or https URL of up to 500 bytes that ends with / and has no query"

// Mirrors fetch each file from `source` followed by the file's name.
pub data Release { version: Name, source: Source, files: Files }
pub Release is Json

pub fn Release.size(self) -> Int { @files.sum(file => file.bytes) }

// A user downloads the one file for their platform, so this is the most that a download takes.
pub fn Release.download_size(self) -> PositiveFileSize {
  claim every file in @files { file.bytes <= result }
  claim any file in @files { file.bytes == result }

  @files.map(file => file.bytes).max() else panic("a release has a file")
}

// Mirrors carry a release from when it's added until it's retired.
pub type Stage = upcoming | announced(Moment) | retired

// `position` counts the releases that were added before this one. A retired release keeps its row,
// so that its version can never name other files. The `urgent` mark isn't part of Release, since
// that's sent to mirrors.
pub data Listing { release: Release, stage: Stage, position: Int, urgent: Bool = false }

const launch_period = 24h * 7

pub fn Listing.is_launching(self, now: Moment) -> Bool {
  match @stage {
    :upcoming => true
    :announced(at) => now < at + launch_period
    :retired => false
  }
}

// The mark has no effect once the launch is over.
pub fn Listing.is_urgent(self, now: Moment) -> Bool {
  claim result
    == (@urgent and (@stage is :upcoming or (@stage is :announced(at) and now < at + 168h)))

  @urgent and @is_launching(now)
}

fn has_distinct_names(files: [File]) -> Bool {
  Set.of(files.map(file => file.name.lower_ascii())).size == files.size
}

fn is_source(url: Str) -> Bool {
  rest = url.strip_prefix("https://") else url.strip_prefix("http://") else return false
  url.size <= 500
    and rest.ends_with("/")
    and not rest.starts_with("/")
    and rest.bytes.all(byte => byte is '!'..='~' and byte is not '?' | '#')
}

expect is_source("https://example.org/") and is_source("http://example.org/dist/1.0/")

expect ["file:///etc/", "https://example.org", "https:///", "https://a/?b=/", "https://a b/"].all(
  url => not is_source(url)
)
