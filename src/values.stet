// The small values that requests and stored rows are made of.

// The name of a region, a volunteer, a mirror or a release. Each has just one spelling, so "Ann"
// and "ann" can't pass for two volunteers.
pub type Name = Text
  where is_name(it), "must be 1 to 64 of a-z, 0-9 and . _ + -, and begin with a letter or a digit"

// A mirror keeps a file at RELEASE/NAME, so neither name may lead out of its folder.
pub type FileName = Text
  where it.size <= 128 and is_plain_word(it),
    "must be 1 to 128 of A-Z, a-z, 0-9 and . _ + -, and begin with a letter or a digit"

pub type Sha256 = Text
  where it.size == 64 and it.bytes.all(byte => byte is '0'..='9' | 'a'..='f'),
    "must be 64 hexadecimal digits in lower case"

// A terabyte is small enough that the sizes of all of a mirror's files add up in an Int.
pub type FileSize = Int where 0 <= it <= 1_000_000_000_000

// An amount of disk space or bandwidth, of up to a petabyte.
pub type Allowance = Int where 0 <= it <= 1_000_000_000_000_000

pub type Downloads = Int where 0 <= it <= 1_000_000_000_000

fn is_name(text: Str) -> Bool {
  text.size <= 64 and is_plain_word(text) and text == text.lower_ascii()
}

// Such a word is safe as one part of a path or a URL, and no command takes it for an option.
fn is_plain_word(text: Str) -> Bool {
  first = text.bytes.first() else return false
  (first.is_letter() or first.is_digit())
    and text.bytes.all(byte => byte.is_letter() or byte.is_digit() or byte is '.' | '_' | '+' | '-')
}

expect ["eu", "1.2.0-rc1", "ftp.example.org", "a".repeat(64)].all(text => is_name(text))
expect ["", "Ann", "..", "-rf", "a/b", "a b", "é", "a".repeat(65)].all(text => not is_name(text))
