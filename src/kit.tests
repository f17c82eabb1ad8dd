import ./samples { files, starter }

test "required paths and patterns are spelled as a listing's paths are" {
  made = checked([], ["b", "\u{627}\u{654}", "b"], ["\u{627}\u{654}*"])
  expect made.required == ["b", "\u{623}"]
  expect made.lookup().leaves_out("\u{623}.txt")
  expect not made.lookup().leaves_out("\u{623}")
}

test "a required path has to be one that a file could have" {
  expect checked(files(starter), ["../a"], []) fails BadPath { fault: :unsafe_path, .. }
  expect checked(files(starter), ["src"], []) fails BadPath { fault: :file_as_folder, .. }
}
