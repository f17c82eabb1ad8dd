fn check_sizes(sizes: [Size]) {
  check_size(sizes.map(size => ("a", Content { ..Content.of(""), size })))
}

test "a project may reach each limit, and not pass it" {
  check_sizes(List.filled(10_000, 1))
  expect check_sizes(List.filled(10_001, 1)) fails error.Error { code: "too_many_files", .. }

  full: List<Size> = List.filled(8, 32 << 20)
  check_sizes(full)
  expect check_sizes([(32 << 20) + 1]) fails error.Error { code: "file_too_large", .. }
  expect check_sizes(full + [1]) fails error.Error { code: "project_too_large", .. }
  expect check_sizes(List.filled(1_000, 1 << 56)) fails error.Error { code: "file_too_large", .. }
}
