// Telling a reset from a rollover or a steep rise.

import ./notation { chosen, repaired }

test "a rollover is kept through a gap or a spike" {
  expect chosen("9990 - 10") == "T.T"
  expect chosen("9980 9990 5555 10") == "TT.T"
}

test "no reading is rejected to make time for a rollover" {
  expect chosen("9830 9840 9850 5 15 25 35") == "TTTTTTT"
  expect chosen("9800 9800 9800 9800 5 15 25") == "TTTTTTT"
}

test "a lone reading beside a reset isn't rejected to make time for a rollover" {
  noise = "3000..2981"
  expect chosen("9800..9809 5 {noise} 50..59") == "TTTTTTTTTTT....................TTTTTTTTTT"
}

test "a reset needs three readings on each side" {
  expect chosen("5000 5010 5020 0 10 20") == "TTTTTT"
  expect chosen("5000 5010 5020 8000 8010 8020") == "TTTTTT"
  expect chosen("5000 5010 5020 0 10") == "TTT.."
  expect chosen("5010 5020 0 10 20") == "..TTT"
}

test "a reset is charged the usual amount, and not its jump" {
  row = repaired("5000 5010 5020 3 33 63")
  expect row.bill() == "10 10 20p 30 30"
  expect row.judged() == "normal*3 reset normal*2"
}

test "a rise that's a little too steep costs a reading, and isn't a reset" {
  expect chosen("90 100 110 260 270 280") == "TTT.TT"
}
