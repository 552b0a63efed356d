import ./notation { Repaired, house, repaired }

test "each meter is measured up to its recorded reading, and the cell's own is superseded" {
  row = repaired("4870 4910 4950 [4980/5]4975 45 85")
  expect row.bill() == "40 40 30 40 40"
  expect row.judged() == "normal*3 [normal/normal]superseded normal*2"

  expect repaired("4950 [4980/5]12345 45").judged() == "normal [normal/normal]superseded normal"
}

test "an exchange may be in the first column or the last, or beside another" {
  at_ends = repaired("[7000/10] 30 50 [70/0]")
  expect at_ends.bill() == "20 20 20"
  expect at_ends.judged() == "[normal/normal] normal*2 [normal/normal]"

  adjacent = repaired("[7000/10] [40/500] [520/0]")
  expect adjacent.bill() == "30 20"
  expect adjacent.judged() == "[normal/normal]*3"

  alone = repaired("[7000/10]10")
  expect alone.bill() == ""
  expect alone.judged() == "[normal/normal]superseded"
}

test "each meter is judged by its own dial and maximum" {
  larger = Meter { digits: 6, max_usage: 500 }
  row = repaired("9930 9960 9990 [20/999999] 299 599 777777 1199 1499", new_meter: larger)
  expect row.bill() == "30 30 30 300 300 300s 300s 300"
  expect row.judged() == "normal*3 [rollover/normal] rollover normal rejected normal*2"

  too_long = repaired("10 [12345/12345] 12445", new_meter: larger)
  expect too_long.bill() == "100p 100"
  expect too_long.judged() == "normal [rejected/normal] normal"
}

fn after_standstill(final: Str) -> Repaired {
  repaired("4870 4910 4950 4950 4950 [{final}/10] 50 90")
}

test "a final reading that repeats a standstill confirms it" {
  row = after_standstill("4950")
  expect row.bill() == "40 40 0 0 0 40 40"
  expect row.judged() == "normal*5 [normal/normal] normal*2"

  zeros = repaired("5000 5010 5020 0 0 0 [0/5] 15")
  expect zeros.bill() == "10 10 5p 0 0 0 10"
  expect zeros.judged() == "normal*3 reset normal*2 [normal/normal] normal"
}

test "a final reading can show a stuck register catching up" {
  row = after_standstill("5190")
  expect row.bill() == "40 40 80s 80s 80s 40 40"
  expect row.judged() == "normal*3 rejected*2 [normal/normal] normal*2"
}

test "a standstill is stopped if the final reading is missing, rejected or a reset" {
  (final, verdict) = each(("-", "-"), ("12345", "rejected"), ("2000", "reset"))
  row = after_standstill(final)
  expect row.bill() == "40 40 40p 40p 40p 40 40"
  expect row.judged() == "normal*3 stopped*2 [{verdict}/normal] normal*2"
}

test "a meter that never moves keeps its first reading, and only a later exchange stops it" {
  row = repaired("100 [140/5] 5 5 [-/7] 7")
  expect row.bill() == "40 20p 20p 20p 0"
  expect row.judged() == "normal [normal/normal] stopped*2 [-/normal] normal"
}

test "a recorded reading alone can begin or end a detour" {
  row = repaired("5000 5010 5020 7000 7050 7100 7150 [5070/0] 7250 7300 7350 7400 50 60 70")
  expect row.bill() == "10 10 {"10s ".repeat(10)}10 10"
  expect row.judged() == "normal*3 rejected*4 [normal/normal] rejected*4 normal*3"
}

test "a projection is learned from any of the meters, and cut to the maximum of the one in place" {
  row = repaired("1000 1080 1160 [1240/0] - -", new_meter: Meter { ..house, max_usage: 50 })
  expect row.bill() == "80 80 80 50p 50p"
  expect row.judged() == "normal*3 [normal/normal] -*2"

  expect repaired("- - [-/0] 300", new_meter: Meter { ..house, max_usage: 500 }).bill()
    == "100p 100p 300"
}

test "usage is unknown if no meter has two trusted readings" {
  row = repaired("100 [-/-]110 120")
  expect row.bill() == "0? 0?"
  expect row.judged() == "normal [-/-]superseded normal"
}

test "one meter's impossible step doesn't reject another's nines" {
  row = repaired("9979 9999 [19/-] 520 540 [560/0] 9999 9999")
  expect row.bill() == "20 20 20p 20 20 20p 20p"
  expect row.judged() == "normal*2 [rollover/-] normal*2 [normal/normal] rejected*2"
}

test "a mistyped record makes a reset, if enough readings agree against it" {
  enough = repaired("100 120 [140/3000] 20 40 60 80")
  expect enough.bill() == "20 20 20p 20 20 20"
  expect enough.judged() == "normal*2 [normal/normal] reset normal*3"

  too_few = repaired("100 120 [7000/0] 30")
  expect too_few.bill() == "30p 30p 30"
  expect too_few.judged() == "rejected*2 [normal/normal] normal"
}

test "a record that's only a little out costs the reading beside it" {
  row = repaired("4870 4910 4950 4990 [4970/0] 40")
  expect row.bill() == "40 40 10s 10s 40"
  expect row.judged() == "normal*3 rejected [normal/normal] normal"
}

// Repairs a row with these columns marked, which mustn't change a verdict.
fn with_cut(line: Str, cut: Str) -> Repaired {
  row = repaired(line, cut: cut)
  expect row.judged() == repaired(line).judged()
  row
}

test "nothing is projected into a power cut, at either end of a row or across a reset" {
  expect with_cut("100 120 140 - - -", "3").bill() == "20 20 20p 0p 20p"
  expect with_cut("- - 100 120 140", "0").bill() == "0p 20p 20 20"

  reset = with_cut("4870 4910 4950 - - 10 50 90", "2 3")
  expect reset.bill() == "40 40 0p 0p 40p 40 40"
  expect reset.judged() == "normal*3 -*2 reset normal*2"
}

test "a rollover or a stuck register's leap is spread around a power cut" {
  rollover = with_cut("9960 9980 - - 40 60", "1")
  expect rollover.bill() == "20 0s 30s 30s 20"
  expect rollover.judged() == "normal*2 -*2 rollover normal"

  stuck = with_cut("4870 4910 4950 4950 4950 4950 5190 5230 5270", "3")
  expect stuck.bill() == "40 40 80s 0s 80s 80s 40 40"
  expect stuck.judged() == "normal*3 rejected*3 normal*3"
}

test "each meter's gap is spread around a power cut at its exchange" {
  line = "9700 9720 9740 - - [9800/0] - 40 60"
  expect with_cut(line, "4 5").bill() == "20 20 30s 30s 0s 0s 40s 20"

  // The mark in the exchange's own column is the new meter's.
  expect with_cut(line, "5").bill() == "20 20 20s 20s 20s 0s 40s 20"
}

test "each meter's drop is judged by its own half hours' marks" {
  line = "9810 9830 9850 - [20/9850] - 20 40 60"
  expect repaired(line).judged() == "normal*3 - [rollover/normal] - rollover normal*2"
  expect repaired(line, cut: "3").judged() == "normal*3 - [reset/normal] - rollover normal*2"
  expect repaired(line, cut: "4").judged() == "normal*3 - [rollover/normal] - reset normal*2"
}

test "the half hours around a power cut share its gap by the usual day" {
  expect with_cut("0 10 60 90..990+20 - - 1070", "49").bill()
    == "10 50 30 {"20 ".repeat(45)}20s 0s 60s"
}

test "a mark doesn't change a half hour that's measured or unknown" {
  expect with_cut("100 120 120 140", "1 3").bill() == "20 0 20"
  expect with_cut("100 120 120 140", "0 2").bill() == "20 0 20"
  expect with_cut("- - -", "0").bill() == "0? 0?"
}

test "a gap adds up under its own meter's maximum, even if its marks leave too little room" {
  expect with_cut("100 - 250", "0").bill() == "50s 100s"
  expect with_cut("100 - 140", "0 1").bill() == "20s 20s"
  smaller = Meter { ..house, max_usage: 50 }
  expect repaired("100 - [180/0] - 80", cut: "1 2", new_meter: smaller).bill() == "80s 0s 30s 50s"
}

test "a power cut teaches the usual day as it would unmarked" {
  expect with_cut("100 120 120 -", "1").bill() == "20 0 10p"
  expect with_cut("100 - 120 -", "1").bill() == "20s 0s 10p"
}
