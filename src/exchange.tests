const house = Meter { digits: 4, max_usage: 100 }

// A row's usage, and then each verdict that isn't normal or missing, after its reading.
data Outcome { bill: Text, verdicts: Text }

fn parse_reading(word: Str) -> Int {
  if word == "-" { no_reading } else { word.to_int() else panic("{word} isn't a reading") }
}

table suffix(flag: Flag) -> Str {
  :measured  => ""
  :spread    => "s"
  :projected => "p"
  :unknown   => "?"
  :closing   => "c"
}

// Repairs a row such as "10 - [30/5]27 45", where - is missing. The third column has an exchange
// whose final reading is 30 and whose first is 5, and its cell is 27, or missing if that's left
// out. The columns in cut are marked as a power cut.
fn repaired(line: Str, new_meter: Meter = house, cut: [Int] = []) -> Outcome {
  var readings = List<Int>(), exchanges = List<Exchange>()
  for column, word in line.words().list() {
    if word.strip_prefix("[") is some(rest)
        and rest.cut('/') is (final, some(after))
        and after.cut(']') is (first, some(cell)) {
      (final_reading, first_reading) = (parse_reading(final), parse_reading(first))
      exchanges.push(Exchange { row: 0, column, final_reading, first_reading, new_meter })
      readings.push(if cell.is_empty() { no_reading } else { parse_reading(cell) })
    } else {
      readings.push(parse_reading(word))
    }
  }

  var usage = copy readings
  slots = List.filled_by(usage.size, column => Slot { day: :weekday, half_hour: column % 48 })
  marks: List<u8> = List.filled_by(usage.size, column => if cut.has(column) { 1 } else { 0 })
  (verdicts, flags, recorded) = repair(house.register(), exchanges, slots, marks, edit usage)

  var judged = List<(Int, Verdict)>()
  for column, reading in readings {
    if exchanges.find_where(exchange => exchange.column == column) is some(at) {
      judged.push((exchanges[at].final_reading, recorded[at].final_reading))
      judged.push((exchanges[at].first_reading, recorded[at].first_reading))
    }

    judged.push((reading, verdicts[column]))
  }

  expect usage.pop() == 0 and flags.last() == :closing
  expect judged.all(((reading, verdict)) => (verdict is :missing) == (reading == no_reading))
  judged.retain(((_, verdict)) => verdict is not :normal | :missing)
  Outcome {
    bill: List.filled_by(usage.size, at => "{usage[at]}{suffix(flags[at])}").join(" "),
    verdicts: judged.map(((reading, verdict)) => "{reading} {verdict.name}").join(", "),
  }
}

test "each meter is measured up to its recorded reading, and the cell's own is superseded" {
  expect repaired("4870 4910 4950 [4980/5]4975 45 85")
    == Outcome { bill: "40 40 30 40 40", verdicts: "4975 superseded" }
  expect repaired("4950 [4980/5]12345 45").verdicts == "12345 superseded"
}

test "an exchange may be in the first column or the last, or beside another" {
  expect repaired("[7000/10] 30 50 [70/0]") == Outcome { bill: "20 20 20", verdicts: "" }
  expect repaired("[7000/10] [40/500] [520/0]") == Outcome { bill: "30 20", verdicts: "" }
  expect repaired("[7000/10]10") == Outcome { bill: "", verdicts: "10 superseded" }
}

test "each meter is judged by its own dial and maximum" {
  larger = Meter { digits: 6, max_usage: 500 }
  expect repaired("9930 9960 9990 [20/999999] 299 599 777777 1199 1499", larger) == Outcome {
    bill: "30 30 30 300 300 300s 300s 300",
    verdicts: "20 rollover, 299 rollover, 777777 rejected",
  }

  expect repaired("10 [12345/12345] 12445", larger)
    == Outcome { bill: "100p 100", verdicts: "12345 rejected" }
}

fn after_standstill(final: Str) -> Outcome {
  repaired("4870 4910 4950 4950 4950 [{final}/10] 50 90")
}

test "a final reading that repeats a standstill confirms it" {
  expect after_standstill("4950") == Outcome { bill: "40 40 0 0 0 40 40", verdicts: "" }
  expect repaired("5000 5010 5020 0 0 0 [0/5] 15")
    == Outcome { bill: "10 10 5p 0 0 0 10", verdicts: "0 reset" }
}

test "a final reading can show a stuck register catching up" {
  expect after_standstill("5190")
    == Outcome { bill: "40 40 80s 80s 80s 40 40", verdicts: "4950 rejected, 4950 rejected" }
}

test "a standstill is stopped if the final reading is missing, rejected or a reset" {
  (final, verdict) = each(("-", ""), ("12345", ", 12345 rejected"), ("2000", ", 2000 reset"))
  expect after_standstill(final)
    == Outcome { bill: "40 40 40p 40p 40p 40 40", verdicts: "4950 stopped, 4950 stopped{verdict}" }
}

test "a meter that never moves keeps its first reading, and only a later exchange stops it" {
  expect repaired("100 [140/5] 5 5 [-/7] 7")
    == Outcome { bill: "40 20p 20p 20p 0", verdicts: "5 stopped, 5 stopped" }
}

test "a recorded reading alone can begin or end a detour" {
  strays = [7000, 7050, 7100, 7150, 7250, 7300, 7350, 7400]
  outcome = repaired("5000 5010 5020 7000 7050 7100 7150 [5070/0] 7250 7300 7350 7400 50 60 70")
  expect outcome.bill == "10 10 {"10s ".repeat(10)}10 10"
  expect outcome.verdicts == strays.map(reading => "{reading} rejected").join(", ")
}

test "a projection is learned from any of the meters, and cut to the maximum of the one in place" {
  expect repaired("1000 1080 1160 [1240/0] - -", Meter { ..house, max_usage: 50 })
    == Outcome { bill: "80 80 80 50p 50p", verdicts: "" }
  expect repaired("- - [-/0] 300", Meter { ..house, max_usage: 500 }).bill == "100p 100p 300"
}

test "usage is unknown if no meter has two trusted readings" {
  expect repaired("100 [-/-]110 120") == Outcome { bill: "0? 0?", verdicts: "110 superseded" }
}

test "one meter's impossible step doesn't reject another's nines" {
  expect repaired("9979 9999 [19/-] 520 540 [560/0] 9999 9999") == Outcome {
    bill: "20 20 20p 20 20 20p 20p",
    verdicts: "19 rollover, 9999 rejected, 9999 rejected",
  }
}

test "a mistyped record makes a reset, if enough readings agree against it" {
  expect repaired("100 120 [140/3000] 20 40 60 80")
    == Outcome { bill: "20 20 20p 20 20 20", verdicts: "20 reset" }
  expect repaired("100 120 [7000/0] 30")
    == Outcome { bill: "30p 30p 30", verdicts: "100 rejected, 120 rejected" }
}

test "a record that's only a little out costs the reading beside it" {
  expect repaired("4870 4910 4950 4990 [4970/0] 40")
    == Outcome { bill: "40 40 10s 10s 40", verdicts: "4990 rejected" }
}

// Repairs a row with these columns marked, which mustn't change a verdict.
fn with_cut(line: Str, cut: [Int]) -> Outcome {
  outcome = repaired(line, cut: cut)
  expect outcome.verdicts == repaired(line).verdicts
  outcome
}

test "nothing is projected into a power cut, at either end of a row or across a reset" {
  expect with_cut("100 120 140 - - -", [3]).bill == "20 20 20p 0p 20p"
  expect with_cut("- - 100 120 140", [0]).bill == "0p 20p 20 20"
  expect with_cut("4870 4910 4950 - - 10 50 90", [2, 3])
    == Outcome { bill: "40 40 0p 0p 40p 40 40", verdicts: "10 reset" }
}

test "a rollover or a stuck register's leap is spread around a power cut" {
  expect with_cut("9960 9980 - - 40 60", [1])
    == Outcome { bill: "20 0s 30s 30s 20", verdicts: "40 rollover" }
  expect with_cut("4870 4910 4950 4950 4950 4950 5190 5230 5270", [3]) == Outcome {
    bill: "40 40 80s 0s 80s 80s 40 40",
    verdicts: "4950 rejected, 4950 rejected, 4950 rejected",
  }
}

test "each meter's gap is spread around a power cut at its exchange" {
  line = "9700 9720 9740 - - [9800/0] - 40 60"
  expect with_cut(line, [4, 5]).bill == "20 20 30s 30s 0s 0s 40s 20"

  // The mark in the exchange's own column is the new meter's.
  expect with_cut(line, [5]).bill == "20 20 20s 20s 20s 0s 40s 20"
}

test "each meter's drop is judged by its own half hours' marks" {
  line = "9810 9830 9850 - [20/9850] - 20 40 60"
  expect repaired(line).verdicts == "20 rollover, 20 rollover"
  expect repaired(line, cut: [3]).verdicts == "20 reset, 20 rollover"
  expect repaired(line, cut: [4]).verdicts == "20 rollover, 20 reset"
}

test "the half hours around a power cut share its gap by the usual day" {
  rising = List.filled_by(46, at => "{90 + 20 * at}").join(" ")
  expect with_cut("0 10 60 {rising} - - 1070", [49]).bill == "10 50 30 {"20 ".repeat(45)}20s 0s 60s"
}

test "a mark doesn't change a half hour that's measured or unknown" {
  expect with_cut("100 120 120 140", [1, 3]).bill == "20 0 20"
  expect with_cut("100 120 120 140", [0, 2]).bill == "20 0 20"
  expect with_cut("- - -", [0]).bill == "0? 0?"
}

test "a gap adds up under its own meter's maximum, even if its marks leave too little room" {
  expect with_cut("100 - 250", [0]).bill == "50s 100s"
  expect with_cut("100 - 140", [0, 1]).bill == "20s 20s"
  expect repaired("100 - [180/0] - 80", Meter { ..house, max_usage: 50 }, [1, 2]).bill
    == "80s 0s 30s 50s"
}

test "a power cut teaches the usual day as it would unmarked" {
  expect with_cut("100 120 120 -", [1]).bill == "20 0 10p"
  expect with_cut("100 - 120 -", [1]).bill == "20s 0s 10p"
}
