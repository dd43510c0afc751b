// Decides who may use a new output.

// What a new file asks for when nothing is withheld. The system takes the umask off.
pub const usual = 0o666

// What a mode lets a user do who isn't the file's owner.
spec fn rights(mode: Int, is_in_group: Bool) -> Int {
  if is_in_group { (mode >> 3) & 7 } else { mode & 7 }
}

// The mode to ask for, for a file that's made from one with `input_mode`.
pub fn of_copy(input_mode: Int, has_same_group: Bool) -> Int {
  // Nobody gains a right. If the groups differ, a user may be in either, both or neither.
  claim every in_input_group: Bool, in_output_group: Bool {
    if in_input_group == in_output_group or not has_same_group {
      rights(result, in_output_group) & ~rights(input_mode, in_input_group) == 0
    }
  }

  // Nothing else is withheld, and nothing is added to the usual mode.
  claim result & ~0o066 == 0o600
  claim every is_in_group: Bool {
    is_given = rights(input_mode, is_in_group)
    given_to_all = rights(input_mode, true) & rights(input_mode, false)
    rights(result, is_in_group) == 6 & (if has_same_group { is_given } else { given_to_all })
  }

  if has_same_group { return usual & (0o700 | input_mode) }
  given_to_both = (input_mode >> 3) & input_mode & 7
  usual & (0o700 | (given_to_both << 3) | given_to_both)
}
