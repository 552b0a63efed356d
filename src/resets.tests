// Telling a reset from a rollover or a steep rise.

import ./notation { chosen, repaired }

test "a rollover is kept through a gap or a spike" {
  expect chosen("9990 - 10") == "T.T"
  expect chosen("9980 9990 5555 10") == "TT.T"
}

test "no reading is rejected to make time for a rollover" {
  expect chosen("9830 9840 9850 5 15 25 35") == "TTTTTTT"
  expect chosen("9800 9800 9800 9800 5 15 25") == "TTTTTTT"
}

test "a lone reading beside a reset isn't rejected to make time for a rollover" {
  noise = "3000..2981"
  expect chosen("9800..9809 5 {noise} 50..59") == "TTTTTTTTTTT....................TTTTTTTTTT"
}

test "a reset needs three readings on each side" {
  expect chosen("5000 5010 5020 0 10 20") == "TTTTTT"
  expect chosen("5000 5010 5020 8000 8010 8020") == "TTTTTT"
  expect chosen("5000 5010 5020 0 10") == "TTT.."
  expect chosen("5010 5020 0 10 20") == "..TTT"
}

test "a reset is charged the usual amount, and not its jump" {
  row = repaired("5000 5010 5020 3 33 63")
  expect row.bill() == "10 10 20p 30 30"
  expect row.judged() == "normal*3 reset normal*2"
}

test "a rise that's a little too steep costs a reading, and isn't a reset" {
  expect chosen("90 100 110 260 270 280") == "TTT.TT"
}

test "a steep rise is a reset if two half hours can't hold it and either neighbor" {
  held = repaired("100 180 260 371 451 531")
  expect held.bill() == "80 80 96s 95s 80" and held.judged() == "normal*3 rejected normal*2"

  expect repaired("100 190 280 391 471 551").bill() == "90 90 96s 95s 80"
  expect repaired("100 180 260 371 461 551").bill() == "80 96s 95s 90 90"

  too_much = repaired("100 190 280 391 481 571")
  expect too_much.bill() == "90 90 90p 90 90" and too_much.judged() == "normal*3 reset normal*2"
}
