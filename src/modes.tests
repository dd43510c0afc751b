test "a copy of several files gets only what each of them gives" {
  team = Access { mode: 0o660, group: 7 }
  public = Access { mode: 0o644, group: 8 }
  expect of_copy_of_all([], none) == 0o666
  expect of_copy_of_all([team, public], 7) == 0o640
  expect of_copy_of_all([team, public], 8) == 0o600
  expect of_copy_of_all([team, public], none) == 0o600
}

test "a folder gives nothing to those who can't search it" {
  expect through_folder(0o755) == 0o755
  expect through_folder(0o754) == 0o750
  expect through_folder(0o767) == 0o707
}
