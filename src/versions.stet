// The versions of the archive's format. All of them are read.

pub table Version | byte: u8 {
  first           | 1  // Its blocks are all adaptive, and have no byte to say so.
  second          | 2  // Its streams have no runs, and their split parts are never negative.
  third           | 3
}

// The one that `pack` writes.
pub const latest = Version.third
