import ./helpers { march }

test "a date overrides the usual week, in either direction" {
  var calendar = Calendar { usual: [2, 4] }
  expect calendar.first_free(march(5)) == march(9)
  calendar.set_free(march(9), false)
  expect calendar.first_free(march(5)) == march(11)
  calendar.set_free(march(6), true)
  expect calendar.first_free(march(5)) == march(6)
}

test "a date that's switched twice follows the usual week again" {
  var calendar = Calendar { usual: [2] }
  calendar.set_free(march(9), false)
  calendar.set_free(march(9), true)
  calendar.set_usual(2, false)
  expect calendar.first_free(march(5)) is none
}
