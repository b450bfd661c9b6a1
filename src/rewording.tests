test "a name is put right in a description, and no other word is" {
  (description, expected) = each(
    ("the man behind Rose", "the man behind May"),
    ("the man, next to rose, with Aunt Rose's dog", "the man, next to May, with May's dog"),
    ("the man holding a rose", "the man holding a rose"),
    ("the man between Rose Lee and Rosemary", "the man between Rose Lee and Rosemary"),
  )
  expect with_name(description, "Rose", "May") == expected
}
