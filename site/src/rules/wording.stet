// How figures are put into words.

// These use a true minus sign, and give zero no sign.
pub fn signed(levels: Int) -> Text { "{sign(levels)}{levels.abs()}" }

pub fn signed_mean(levels: F64) -> Text {
  tenths = (levels * 10.0).round().to_int_clamped(-9999, 9999)
  "{sign(tenths)}{tenths.abs() / 10}.{tenths.abs() % 10}"
}

fn sign(number: Int) -> Str {
  if number < 0 { "−" } else if number > 0 { "+" } else { "" }
}

expect [signed(-3), signed(0), signed(12)] == ["−3", "0", "+12"]
expect [signed_mean(-0.04), signed_mean(-0.5), signed_mean(11.666)] == ["0.0", "−0.5", "+11.7"]
