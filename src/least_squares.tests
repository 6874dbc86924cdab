import ./helpers { exact }

fn time_at(position: Str, time: Str, uncertainty: Str = "1") -> Measurement {
  Measurement {
    quantity: :time_at(exact(position)),
    value: exact(time),
    uncertainty: exact(uncertainty),
  }
}

fn period(length: Str, uncertainty: Str = "1") -> Measurement {
  Measurement { quantity: :period, value: exact(length), uncertainty: exact(uncertainty) }
}

fn line_through(measurements: [Measurement]) -> Line {
  Line.fit(measurements) else panic("the test fixed a line")
}

// Prints `ratio` / scale()^`power`.
fn shown(ratio: Ratio, power: Size) -> Text {
  units = ratio.numerator.mul(scale())
      .div_rounded(ratio.denominator.mul(scale().pow(power)), :half_even)
    else panic("it isn't zero")
  Number { units }.text()
}

fn Line.value_and_variance(self, quantity: Quantity) -> (Text, Text) {
  (shown(@estimate(quantity).value, 1), shown(@estimate(quantity).variance, 2))
}

test "three times give the textbook's line" {
  line = line_through([time_at("0", "10", "3"), time_at("1", "13", "3"), time_at("2", "13", "3")])
  expect line.value_and_variance(:period) == ("1.5", "4.5")
  expect line.value_and_variance(:time_at(exact("1"))) == ("12", "3")
  expect line.value_and_variance(:time_at(exact("-1"))) == ("9", "21")
  expect shown(line.chi_squared(), 0) == "0.1{"6".repeat(28)}7"
}

test "a period counts toward the slope and chi-squared, by its weight" {
  line = line_through([time_at("-1", "0"), time_at("1", "4"), period("5", "0.5")])
  expect line.value_and_variance(:period).0 == "4"
  expect line.value_and_variance(:time_at(exact("0"))) == ("2", "0.5")
  expect shown(line.chi_squared(), 0) == "12"
}

test "a line needs a time, and either a period or another position" {
  expect Line.fit([]) is none
  expect Line.fit([period("2"), period("3")]) is none
  expect Line.fit([time_at("1", "2"), time_at("1", "3")]) is none
}

test "the middle cycle is nearest the weighted mean position, and the later one in a tie" {
  (low, high, middle) = each(("0", "2.5", 1), ("0", "2.49", 0), ("-7", "-4.5", -6))
  line = line_through([time_at(low, "0", "0.0004"), time_at(high, "5", "0.0008"), period("2")])
  expect line.middle_cycle() == Integer.from_int(middle)
}

test "equal weights still tie for the middle cycle when they're rounded" {
  line = line_through([time_at("0", "0", "0.0003"), time_at("1", "2", "0.0003"), period("2")])
  expect line.middle_cycle() == Integer.from_int(1)
}

test "the least and the greatest uncertainty both have weight" {
  line = line_through([time_at("0", "1", "1e-30"), time_at("1", "3", "9e29")])
  expect line.value_and_variance(:period) == ("2", "81{"0".repeat(58)}")
}

test "times that are on a line give that line, whatever their weights" (rows: List<(i32, u32)>) {
  times = rows.map(((at, error)) => time_at("{at}", "{7 + 3 * Int(at)}", "{Int(error) + 1}e-9"))
  line = line_through(times + [time_at("0", "7"), period("3")])
  expect line.value_and_variance(:period).0 == "3"
  expect line.value_and_variance(:time_at(exact("0.5"))).0 == "8.5"
  expect line.chi_squared().numerator.is_zero()
}
