// The reasons for which an archive is refused.
pub table Damage | message: LogLine {
  not_an_archive | "this isn't a farmlog archive"
  other_version  | "the archive is in a format that this version can't read"
  truncated      | "the archive is truncated"
  bad_header     | "a block's header is damaged"
  bad_checksum   | "a block fails its checksum"
  malformed      | "a block has the right checksum, but can't be decoded"
  wrong_contents | "a block is missing, out of order or from another archive"
  trailing_bytes | "there's more data after the end of the archive"
  bad_list       | "the list of logs can't be read, or doesn't match their bytes"
  bad_name       | "a log has an impossible name, or one that clashes with another"
}
