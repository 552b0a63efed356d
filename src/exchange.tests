import ./notation { Repaired, chosen, house, repaired }

const fitted = Recorded { first: true }
const removed = Recorded { final: true }

test "each meter is measured up to its recorded reading, and the cell's own is superseded" {
  row = repaired("4870 4910 4950 [4980/5]4975 45 85")
  expect row.bill() == "40 40 30 40 40"
  expect row.judged() == "normal*3 [normal/normal]superseded normal*2"

  expect repaired("4950 [4980/5]12345 45").judged() == "normal [normal/normal]superseded normal"
}

test "an exchange may be in the first column or the last, or beside another" {
  at_ends = repaired("[7000/10] 30 50 [70/0]")
  expect at_ends.bill() == "20 20 20"
  expect at_ends.judged() == "[normal/normal] normal*2 [normal/normal]"

  adjacent = repaired("[7000/10] [40/500] [520/0]")
  expect adjacent.bill() == "30 20"
  expect adjacent.judged() == "[normal/normal]*3"

  alone = repaired("[7000/10]10")
  expect alone.bill() == ""
  expect alone.judged() == "[normal/normal]superseded"
}

test "each meter is judged by its own dial and maximum" {
  larger = Meter { digits: 6, max_usage: 500 }
  row = repaired("9930 9960 9990 [20/999999] 299 599 777777 1199 1499", new_meter: larger)
  expect row.bill() == "30 30 30 300 300 300s 300s 300"
  expect row.judged() == "normal*3 [rollover/normal] rollover normal rejected normal*2"

  too_long = repaired("10 [12345/12345] 12445", new_meter: larger)
  expect too_long.bill() == "100p 100"
  expect too_long.judged() == "normal [rejected/normal] normal"
}

test "one meter's impossible step doesn't reject another's nines" {
  row = repaired("9979 9999 [19/-] 520 540 [560/0] 9999 9999")
  expect row.bill() == "20 20 20p 20 20 20p 20p"
  expect row.judged() == "normal*2 [rollover/-] normal*2 [normal/normal] rejected*2"
}

test "a projection is learned from any of the meters, and cut to the maximum of the one in place" {
  row = repaired("1000 1080 1160 [1240/0] - -", new_meter: Meter { ..house, max_usage: 50 })
  expect row.bill() == "80 80 80 50p 50p"
  expect row.judged() == "normal*3 [normal/normal] -*2"

  expect repaired("- - [-/0] 300", new_meter: Meter { ..house, max_usage: 500 }).bill()
    == "100p 100p 300"
}

test "usage is unknown if no meter has two trusted readings" {
  row = repaired("100 [-/-]110 120")
  expect row.bill() == "0? 0?"
  expect row.judged() == "normal [-/-]superseded normal"
}

test "a recorded reading needs no others to agree, but those across a reset from it still do" {
  expect chosen("5000 5010 5020 {each(0, 2000, 9999)}", removed) == "TTTT"
  expect chosen("{each(0, 2000, 9999)} 5000 5010 5020", fitted) == "TTTT"
  expect chosen("100 120 7000", removed) == "..T"
  expect chosen("7000 100 120", fitted) == "T.."
  expect chosen("7000 100", Recorded { first: true, final: true }) == "TT"
}

test "a recorded reading that the dial can't show vouches for nothing" {
  expect chosen("100 110 120 7000 {each("-", "12345")}", removed) == "TTT.."
  expect chosen("{each("-", "12345")} 7000 100 110 120", fitted) == "..TTT"
}

test "a mistyped record makes a reset, if enough readings agree against it" {
  enough = repaired("100 120 [140/3000] 20 40 60 80")
  expect enough.bill() == "20 20 20p 20 20 20"
  expect enough.judged() == "normal*2 [normal/normal] reset normal*3"

  too_few = repaired("100 120 [7000/0] 30")
  expect too_few.bill() == "30p 30p 30"
  expect too_few.judged() == "rejected*2 [normal/normal] normal"
}

test "a record that's only a little out costs the reading beside it" {
  row = repaired("4870 4910 4950 4990 [4970/0] 40")
  expect row.bill() == "40 40 10s 10s 40"
  expect row.judged() == "normal*3 rejected [normal/normal] normal"
}

test "a recorded reading is kept beyond any burst of nonsense" {
  noise = "3000..2901"
  expect chosen("5000..5004 {noise} 5100", removed) == "TTTTT{".".repeat(100)}T"
  expect chosen("5000 {noise} 5100..5104", fitted) == "T{".".repeat(100)}TTTTT"
}

test "three readings that agree with a record are kept beyond any burst of nonsense" {
  noise = "3000..2901"
  dots = ".".repeat(100)
  expect chosen("5000*3 {noise} 5000", removed) == "TTT{dots}T"
  expect chosen("5000 {noise} 5100..5102", fitted) == "T{dots}TTT"
  expect chosen("5000..5001 {noise} 5100", removed) == "..{dots}T"
}

test "a final reading alone finds out a spike, a stuck register or a detour" {
  expect chosen("100 110 120 190 130", removed) == "TTT.T"
  expect chosen("100 110 110 110 110 400", removed) == "TT...T"
  expect chosen("5000..5002 7000..7019 5070", removed) == "TTT....................T"
}

test "a recorded reading alone can begin or end a detour" {
  row = repaired("5000 5010 5020 7000 7050 7100 7150 [5070/0] 7250 7300 7350 7400 50 60 70")
  expect row.bill() == "10 10 {"10s ".repeat(10)}10 10"
  expect row.judged() == "normal*3 rejected*4 [normal/normal] rejected*4 normal*3"
}

test "a first reading of 0 can begin a detour, and doesn't vouch for a dead meter's zeros" {
  expect chosen("0 7000..7019 50..52", fitted) == "T....................TTT"
  expect chosen("0 0 0 0 {each("300..302", "5000..5002")}", fitted) == "T...TTT"
}

fn after_standstill(final: Str) -> Repaired {
  repaired("4870 4910 4950 4950 4950 [{final}/10] 50 90")
}

test "a final reading that repeats a standstill confirms it" {
  row = after_standstill("4950")
  expect row.bill() == "40 40 0 0 0 40 40"
  expect row.judged() == "normal*5 [normal/normal] normal*2"

  zeros = repaired("5000 5010 5020 0 0 0 [0/5] 15")
  expect zeros.bill() == "10 10 5p 0 0 0 10"
  expect zeros.judged() == "normal*3 reset normal*2 [normal/normal] normal"
}

test "a final reading confirms zeros, but not a filler of nines" {
  expect chosen("5000 5010 5020 0 0 0", removed) == "TTTTTT"
  expect chosen("5000 5010 5020 9999 9999 9999", removed) == "TTT..T"
}

test "a final reading can show a stuck register catching up" {
  row = after_standstill("5190")
  expect row.bill() == "40 40 80s 80s 80s 40 40"
  expect row.judged() == "normal*3 rejected*2 [normal/normal] normal*2"
}

test "a standstill is stopped if the final reading is missing, rejected or a reset" {
  (final, verdict) = each(("-", "-"), ("12345", "rejected"), ("2000", "reset"))
  row = after_standstill(final)
  expect row.bill() == "40 40 40p 40p 40p 40 40"
  expect row.judged() == "normal*3 stopped*2 [{verdict}/normal] normal*2"
}

test "a meter that never moves keeps its first reading, and only a later exchange stops it" {
  row = repaired("100 [140/5] 5 5 [-/7] 7")
  expect row.bill() == "40 20p 20p 20p 0"
  expect row.judged() == "normal [normal/normal] stopped*2 [-/normal] normal"
}
