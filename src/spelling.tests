test "a name is words joined by single separators" {
  expect is_name(each("a", "7zip", "left-pad", "zope.interface_2"))
  expect not is_name(each("", "-", "-a", "a-", "a--b", "a b", "a/b", "Left", "p\u{430}d"))
  expect is_name("a".repeat(100)) and not is_name("a".repeat(101))
}
