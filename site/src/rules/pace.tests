test "ten seconds make 2,400 ticks at any frame rate from ten a second up" {
  rate = each(10, 24, 60, 144, 1000)
  var pace = Pace(), ticks = 0
  for _ in 0..10 * rate { ticks += pace.ticks_for(1000.0 / F64(rate)) }
  expect 2399 <= ticks <= 2400
}

test "a stall counts for a tenth of a second, and the rest isn't made up afterward" {
  stall_ms = each(101.0, 10000.0, F64.infinity())
  var pace = Pace()
  expect pace.ticks_for(2.0) == 0
  expect pace.ticks_for(stall_ms) == 24
  expect pace.ticks_for(17.0) == 4
}

test "a clock that goes backward counts for nothing" {
  var pace = Pace()
  expect pace.ticks_for(each(-50.0, F64.nan())) == 0
  expect pace.ticks_for(17.0) == 4
}
