test "max-open may equal max-active, but not exceed it" {
  expect Limits { max_open: 3, max_active: 2 }.validate() fails OpenExceedsActive {}
  expect Limits { max_open: 2, max_active: 2 }.validate() succeeds
  expect Limits { max_open: Int.max_value() }.validate() succeeds
  expect Limits { max_active: 1 }.validate() succeeds
}
