test "only semantic versions are accepted" {
  expect is_version(
    each("0.0.0", "1.20.3", "1.0.0-rc.1", "1.0.0-0a-b", "1.0.0+001", "1.0.0-x+a-b.c")
  )
  expect not is_version(each("", "1", "1.0", "1.0.0.0", "v1.0.0", "01.0.0", "1..0", " 1.0.0"))
  expect not is_version(each("1.0.0-", "1.0.0-rc.01", "1.0.0-rc..1", "1.0.0+", "1.0.0+a+b"))
  expect is_version("1.0.0-" + "a".repeat(122)) and not is_version("1.0.0-" + "a".repeat(123))
}

test "case and build metadata don't make a new number" {
  expect number_of("1.0.0+again") == "1.0.0"
  expect number_of("1.0.0-RC.1+x") == "1.0.0-rc.1"
}
