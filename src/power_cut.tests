import ./notation { Repaired, house, repaired }
import ./register { Meter }

fn weekdays(count: Size) -> List<Slot> {
  List.filled_by(count, column => Slot { day: :weekday, half_hour: column % 48 })
}

// Spreads energy over half hours that usually take these amounts, with a maximum of 100.
fn gap(marks: [u8], energy: Int, usual: [Int]) -> List<Int> {
  slots = weekdays(usual.size)
  var pattern = Pattern(), usage = List.filled(usual.size, -1)
  for at, amount in usual { pattern.observe([slots[at]], amount) }
  spread_around(marks, energy, pattern, slots, 100, edit usage)
  usage
}

test "a gap's energy goes to its unmarked half hours, by the usual day" {
  usual = [10, 40, 30, 20]
  expect gap([0, 0, 0, 0], 100, usual) == usual
  expect gap([0, 1, 0, 255], 100, usual) == [25, 0, 75, 0]
  expect gap([0, 1, 0, 1], 180, usual) == [80, 0, 100, 0]
}

test "the marked half hours share just what the others can't hold" {
  usual = [10, 40, 30, 20]
  expect gap([0, 1, 0, 1], 200, usual) == [100, 0, 100, 0]
  expect gap([0, 1, 0, 1], 201, usual) == [100, 1, 100, 0]
  expect gap([0, 1, 0, 1], 260, usual) == [100, 40, 100, 20]
  expect gap([0, 1, 0, 1], 400, usual) == [100, 100, 100, 100]
  expect gap([1, 1, 1, 1], 100, usual) == usual
  expect gap([1, 1, 1, 1], 0, usual) == [0, 0, 0, 0]
}

test "a marked half hour's usual usage doesn't sway the other shares, however large it is" {
  expect gap([0, 1, 0], 80, [1, Int.max_value(), 3]) == [20, 0, 60]
  expect gap([0, 1, 0], 80, [0, 50, 0]) == [40, 0, 40]
}

test "a projection is dropped from a marked half hour, and the others keep their rounding" {
  var pattern = Pattern(), usage = List.filled(4, -1)
  pattern.observe(weekdays(2), 5)
  project_around([0, 0, 0, 0], pattern, weekdays(4), 100, edit usage)
  expect usage == [3, 2, 3, 2]
  project_around([1, 0, 0, 0], pattern, weekdays(4), 100, edit usage)
  expect usage == [0, 2, 3, 2]
}

// Repairs a row with these columns marked, which mustn't change a verdict.
fn with_cut(line: Str, cut: Str) -> Repaired {
  row = repaired(line, cut: cut)
  expect row.judged() == repaired(line).judged()
  row
}

test "nothing is projected into a power cut, at either end of a row or across a reset" {
  expect with_cut("100 120 140 - - -", "3").bill() == "20 20 20p 0p 20p"
  expect with_cut("- - 100 120 140", "0").bill() == "0p 20p 20 20"

  reset = with_cut("4870 4910 4950 - - 10 50 90", "2 3")
  expect reset.bill() == "40 40 0p 0p 40p 40 40"
  expect reset.judged() == "normal*3 -*2 reset normal*2"
}

test "a rollover or a stuck register's leap is spread around a power cut" {
  rollover = with_cut("9960 9980 - - 40 60", "1")
  expect rollover.bill() == "20 0s 30s 30s 20"
  expect rollover.judged() == "normal*2 -*2 rollover normal"

  stuck = with_cut("4870 4910 4950 4950 4950 4950 5190 5230 5270", "3")
  expect stuck.bill() == "40 40 80s 0s 80s 80s 40 40"
  expect stuck.judged() == "normal*3 rejected*3 normal*3"
}

test "the half hours around a power cut share its gap by the usual day" {
  expect with_cut("0 10 60 90..990+20 - - 1070", "49").bill()
    == "10 50 30 {"20 ".repeat(45)}20s 0s 60s"
}

test "each meter's gap is spread around a power cut at its exchange" {
  line = "9700 9720 9740 - - [9800/0] - 40 60"
  expect with_cut(line, "4 5").bill() == "20 20 30s 30s 0s 0s 40s 20"

  // The mark in the exchange's own column is the new meter's.
  expect with_cut(line, "5").bill() == "20 20 20s 20s 20s 0s 40s 20"
}

test "a gap adds up under its own meter's maximum, even if its marks leave too little room" {
  expect with_cut("100 - 250", "0").bill() == "50s 100s"
  expect with_cut("100 - 140", "0 1").bill() == "20s 20s"
  smaller = Meter { ..house, max_usage: 50 }
  expect repaired("100 - [180/0] - 80", cut: "1 2", new_meter: smaller).bill() == "80s 0s 30s 50s"
}

test "a mark doesn't change a half hour that's measured or unknown" {
  expect with_cut("100 120 120 140", "1 3").bill() == "20 0 20"
  expect with_cut("100 120 120 140", "0 2").bill() == "20 0 20"
  expect with_cut("- - -", "0").bill() == "0? 0?"
}

test "a power cut teaches the usual day as it would unmarked" {
  expect with_cut("100 120 120 -", "1").bill() == "20 0 10p"
  expect with_cut("100 - 120 -", "1").bill() == "20s 0s 10p"
}

test "a rise has all of its half hours, marked or not" {
  expect repaired("100 - 250", cut: "0").bill() == "50s 100s"
  expect repaired("100 - 250", cut: "0 1").bill() == "75s 75s"
}

test "a drop has only its unmarked half hours, or one if all are marked" {
  line = "9560 9580 9600 - - - - 0 20 40"
  enough = repaired(line, cut: "2")
  expect enough.bill() == "20 20 0s 100s 100s 100s 100s 20 20" and enough.columns(:rollover) == [7]

  too_few = repaired(line, cut: "2 3")
  expect too_few.bill() == "20 20 0p 0p 20p 20p 20p 20 20" and too_few.columns(:reset) == [7]

  all_marked = repaired("9940 9960 9980 - 20 40 60", cut: "2 3")
  expect all_marked.bill() == "20 20 20s 20s 20 20" and all_marked.columns(:rollover) == [4]
}

test "a drop in a wholly marked gap is a rollover up to one maximum, and a reset beyond it" {
  within = repaired("9860 9880 9900 - - - 0 20 40", cut: "2..5")
  expect within.bill() == "20 20 25s 25s 25s 25s 20 20"
  expect within.judged() == "normal*3 -*3 rollover normal*2"

  beyond = repaired("9860 9880 9900 - - - 1 21 41", cut: "2..5")
  expect beyond.bill() == "20 20 0p 0p 0p 0p 20 20"
  expect beyond.judged() == "normal*3 -*3 reset normal*2"
}

test "each meter's drop is judged by its own half hours' marks" {
  line = "9810 9830 9850 - [20/9850] - 20 40 60"
  expect repaired(line).judged() == "normal*3 - [rollover/normal] - rollover normal*2"
  expect repaired(line, cut: "3").judged() == "normal*3 - [reset/normal] - rollover normal*2"
  expect repaired(line, cut: "4").judged() == "normal*3 - [rollover/normal] - reset normal*2"
}

test "a meter that comes back from a power cut reset is charged nothing for the cut" {
  line = "5000 5020 5040 -*143 0 20 40"
  row = repaired(line, cut: "2..145")
  expect row.bill() == "20 20 {"0p ".repeat(144)}20 20" and row.columns(:reset) == [146]

  unmarked = repaired(line)
  expect unmarked.usage.sum() == 5040 and unmarked.columns(:rollover) == [146]
}

test "a reading that's a little low after a power cut isn't a turn of the dial" {
  row = repaired("5000 5020 5040 -*143 5039 5059 5079", cut: "2..145")
  expect row.usage.sum() == 79 and row.usage[2..146].sum() == 0
  expect row.columns(:rejected).size == 1 and not row.verdicts.has(:rollover)
}

test "a drop that a power cut leaves no time for gets a row's nines rejected" {
  row = repaired("9979 9999 19..59+20 -*143 0 20 40", cut: "4..147")
  expect row.verdicts[1] is :rejected
}
