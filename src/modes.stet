// Decides who may use a new output.

// What a new file asks for when nothing is withheld. The system takes the umask off.
pub const usual = 0o666

// What a mode lets a user do who isn't the file's owner.
spec fn rights(mode: Int, is_in_group: Bool) -> Int {
  if is_in_group { (mode >> 3) & 7 } else { mode & 7 }
}

// The mode to ask for, for a file that's made from one with `input_mode`.
pub fn of_copy(input_mode: Int, has_same_group: Bool) -> Int {
  // Nobody gains a right. If the groups differ, a user may be in either, both or neither.
  claim every in_input_group: Bool, in_output_group: Bool {
    if in_input_group == in_output_group or not has_same_group {
      rights(result, in_output_group) & ~rights(input_mode, in_input_group) == 0
    }
  }

  // Nothing else is withheld, and nothing is added to the usual mode.
  claim result & ~0o066 == 0o600
  claim every is_in_group: Bool {
    is_given = rights(input_mode, is_in_group)
    given_to_all = rights(input_mode, true) & rights(input_mode, false)
    rights(result, is_in_group) == 6 & (if has_same_group { is_given } else { given_to_all })
  }

  if has_same_group { return usual & (0o700 | input_mode) }
  given_to_both = (input_mode >> 3) & input_mode & 7
  usual & (0o700 | (given_to_both << 3) | given_to_both)
}

// Whom a file or a folder that's read lets in.
pub data Access { mode: Int, group: Int }

// The mode to ask for, for a file in `group` that's made from all of `sources`. Pass none while its
// group isn't known.
pub fn of_copy_of_all(sources: [Access], group: Int?) -> Int {
  // It has a permission just if a copy of each one would.
  claim result & ~0o066 == 0o600
  claim every bit in [0o040, 0o020, 0o004, 0o002] {
    (result & bit != 0) == (every source in sources { gives(source, group, bit) })
  }

  var mode = usual
  for source in sources {
    mode &= of_copy(source.mode, has_same_group: source.group == group)
  }

  mode
}

spec fn gives(source: Access, group: Int?, bit: Int) -> Bool {
  of_copy(source.mode, has_same_group: source.group == group) & bit != 0
}

// What a folder's mode is worth to those who want its logs.
pub fn through_folder(mode: Int) -> Int {
  claim every is_in_group: Bool {
    given = rights(mode, is_in_group)
    rights(result, is_in_group) == if given & 1 == 1 { given } else { 0 }
  }

  group_bits = if mode & 0o010 != 0 { 0o070 } else { 0 }
  others_bits = if mode & 0o001 != 0 { 0o007 } else { 0 }
  mode & (0o700 | group_bits | others_bits)
}

// The mode for a restored folder, given the one that its logs get. Its owner has to fill it.
pub fn of_folder(log_mode: Int) -> Int {
  claim result & ~0o077 == 0o700
  claim every is_in_group: Bool {
    given = rights(log_mode, is_in_group)
    rights(result, is_in_group) == (given & 6) | (if given & 4 == 4 { 1 } else { 0 })
  }

  0o700 | (log_mode & 0o066) | ((log_mode & 0o044) >> 2)
}
