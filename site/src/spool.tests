test "the last length can be spent, and no more" {
  var spool = Spool(10)
  expect spool.pay_out(7)
  expect not spool.pay_out(4)
  expect spool.left == 3
  expect spool.pay_out(3)
  expect (spool.left, spool.spent) == (0, 10)
}

test "new silk fills the spool, but doesn't overfill it" {
  var spool = Spool(10)
  expect spool.pay_out(6)
  spool.wind_on(2)
  expect spool.left == 6
  spool.wind_on(50)
  expect (spool.left, spool.gained_overnight) == (10, 6)
}

test "every four strands make a length, odd ones are kept, and a length that doesn't fit is lost" {
  var spool = Spool(10)
  expect spool.pay_out(3)
  for (strands, left, odd) in [(3, 7, 3), (2, 8, 1), (14, 10, 3)] {
    spool.reel_in(strands)
    expect (spool.left, spool.odd_strands()) == (left, odd)
  }

  expect spool.pay_out(5)
  spool.reel_in(1)
  expect spool.left == 6
}

test "going back takes off what was reeled in, and doesn't give back what was spent" {
  var spool = Spool(10)
  expect spool.pay_out(6)
  spool.reel_in(1)
  earlier = copy spool
  spool.reel_in(9)
  expect spool.pay_out(4) and earlier.covers(spool)

  var overspent = copy spool
  expect overspent.pay_out(1) and not earlier.covers(overspent)
  spool.go_back_to(earlier)
  expect (spool.left, spool.spent, spool.odd_strands()) == (0, 10, 1)
}
