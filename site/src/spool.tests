test "the last length can be spent, and no more" {
  var spool = Spool(10)
  expect spool.pay_out(7)
  expect not spool.pay_out(4)
  expect spool.left == 3
  expect spool.pay_out(3)
  expect (spool.left, spool.spent) == (0, 10)
}

test "new silk fills the spool, but doesn't overfill it" {
  var spool = Spool(10)
  expect spool.pay_out(6)
  spool.wind_on(2)
  expect spool.left == 6
  spool.wind_on(50)
  expect (spool.left, spool.regained) == (10, 6)
}
