// The rows that README.md lists as billed wrongly, apart from those that a rule's own tests have.
// These aren't the right answers, so if one improves, change README.md with it.

import ./notation { Repaired, kwh, repaired }

fn Repaired.expect_answer(self, total: Int, verdicts: Str) {
  expect @usage.sum() == total
  expect @judged() == verdicts
}

test "after a long gap, a low reading or a dead meter's zeros pass for a rollover" {
  repaired("5000 5020 5040 -*143 4990 5060 5080")
    .expect_answer(10_080, "normal*3 -*143 rollover normal*2")
  repaired("5000 5020 5040 -*143 0 0 0").expect_answer(5000, "normal*3 -*143 rollover normal*2")
}

test "a second turn of the dial in one gap isn't counted" {
  repaired("0 50 100 -*239 2100 2150").expect_answer(2150, "normal*3 -*239 normal*2")
}

test "nonsense that the meter could have sent is billed" {
  repaired("100 110 120 210").expect_answer(110, "normal*4")
}

test "two lone readings can set a month's bill" {
  row = repaired("100 -*47 4000 -*1440")
  expect row.usage.sum() == 120_900 and not row.flags.has(:measured)
}

test "a stopped meter is measured as 0 until it's replaced" {
  repaired("100 120 140*100").expect_answer(40, "normal*102")
}

test "an empty house is billed if its meter is replaced" {
  repaired("100 120 140*100 0 20 40").expect_answer(2080, "normal*3 stopped*99 reset normal*2")
}

test "an empty house at 0 or all nines is billed from another meter's readings" {
  repaired("99999*700 70000..70009 99999*779", kwh)
    .expect_answer(1488, "rejected*700 normal*10 rejected*779")
  repaired("[-/0] 0*699 70000..70003 0*785", kwh)
    .expect_answer(1488, "[-/normal] rejected*699 reset normal*3 rejected*785")
}

test "an empty house is billed for a detour at either end of its batch" {
  repaired("20000*1487 27000 27000", kwh).expect_answer(7000, "normal rejected*1486 normal*2")
  repaired("20000*1485 70000..70003", kwh).expect_answer(1488, "normal stopped*1484 reset normal*3")
  repaired("70000..70003 20000*1485", kwh).expect_answer(3, "normal*4 reset normal*1484")
}

test "a gap after a possible leap lets a higher count pass for a new meter's" {
  repaired("500*700 7000..7003 -*48 500..1236", kwh)
    .expect_answer(7288, "normal rejected*699 normal*4 -*48 reset normal*736")
}

test "an empty house is billed if its batch ends in a recurring fault that nears or crosses its count" {
  repaired("20000*45 20003..20005 20000*45 20006..20008", kwh)
    .expect_answer(8, "normal*45 rejected*3 normal*48")
  repaired("19900..19904 20000*43 20000..20004 20000*43 20100..20104", kwh)
    .expect_answer(109, "normal*5 reset normal*47 rejected*43 normal*5")
}

test "a mistyped record is billed if a gap puts it within reach" {
  repaired("5000 5020 5040 -*47 [9000/0] 20 40")
    .expect_answer(4040, "normal*3 -*47 [normal/normal] normal*2")
}

test "a record that's dated early gives the old meter's last readings to the new one" {
  repaired("4000..5000+20 [5980/0] 5040..5960+20 0..1000+20")
    .expect_answer(2020, "normal*51 [reset/normal] rejected*47 normal*51")
  repaired("4000..5000+20 [6480/0] -*69 6420 6440 6460 0..1000+20")
    .expect_answer(8500, "normal*51 [reset/normal] -*69 normal*3 reset normal*50")
}

test "a register that catches up after a power cut has its stuck day charged to the cut" {
  row = repaired("100 120 140*49 -*11 1100 1120", cut: "50..61")
  expect row.bill() == "20 20 {"0 ".repeat(48)}{"80s ".repeat(12)}20"
}

test "a power cut lowers the projections of a meter that's read daily" {
  expect repaired("0 -*47 960 -*47 960 -*47 1920 -*48", cut: "48..95").usage.sum() == 2560
}

test "another meter's readings are billed if they gain more than a possible step back" {
  repaired("4900..5000+10 4000..4900+50 -*4 5240..5340+10")
    .expect_answer(1473, "normal*11 reset normal*18 -*4 normal*11")
}

test "another meter's readings are billed over a replacement, or for more than a week" {
  repaired("5000..5100+10 7000..7500+50 0..100+10")
    .expect_answer(746, "normal*11 reset normal*10 reset normal*10")
  repaired("5000..5100+10 0..8000+20 9120..9220+10")
    .expect_answer(8240, "normal*11 reset normal*400 reset normal*10")
}

test "other meters' readings are billed if the register could have counted on to them" {
  repaired("5000..5100+10 5150..5650+50 5220..5320+10")
    .expect_answer(774, "normal*22 reset normal*10")
  repaired("5000..5100+10 -*20 7000..7500+50 3000..3500+50 -*30 5830..5930+10")
    .expect_answer(5440, "normal*11 -*20 normal*11 reset normal*10 -*30 normal*11")
}

test "a reset to a count that an earlier gap passed is taken for the end of a detour" {
  repaired("0..1000+20 -*10 1220..5000+20 1100..2000+20")
    .expect_answer(2000, "normal*51 -*10 rejected*190 normal*46")
}

test "another register outvotes the meter if it has more readings" {
  repaired("100..180+20 7000..7019 600..680+20 7020..7039 1100..1180+20")
    .expect_answer(49, "rejected*5 normal*20 rejected*5 normal*20 rejected*5")
}

test "a filler outvotes true readings that come a few hours at a time" {
  repaired("100..180+20 7777*20 600..680+20 7777*20 1100..1180+20")
    .expect_answer(0, "rejected*5 normal*20 rejected*5 normal*20 rejected*5")
}

test "another meter's readings soon after a replacement pass for the old meter's" {
  repaired("3000..5000+20 0..580+20 6000..6004 700..1280+20")
    .expect_answer(3604, "normal*101 rejected*30 normal*5 rejected*30")
}

test "two counts that cross are mixed up" {
  repaired("4845..5005+10 4662..5262+20 5325..5485+10 5622..6222+20 5805..5965+10 6582..7182+20")
    .expect_answer(2337, "normal*17 rejected*48 normal*31 rejected*17 normal*31")
}
