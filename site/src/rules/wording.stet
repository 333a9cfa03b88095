// How figures are put into words.

// These use a true minus sign, and give zero no sign.
pub fn signed(levels: Int) -> Text { "{sign(levels)}{levels.abs()}" }

pub fn signed_mean(levels: F64) -> Text {
  tenths = (levels * 10.0).round().to_int_clamped(-9999, 9999)
  "{sign(tenths)}{tenths.abs() / 10}.{tenths.abs() % 10}"
}

fn sign(number: Int) -> Str {
  if number < 0 { "−" } else if number > 0 { "+" } else { "" }
}

pub fn push_sentence(effect: Int) -> Text {
  if effect == 0 { return "It didn’t move you at all." }
  way = if effect > 0 { "brighter" } else { "dimmer" }
  "You left it {effect.abs().with_noun("level", "levels")} {way} than forgetting explains."
}

pub fn either(choices: [Text]) -> Text {
  last = choices.last() else return ""
  if choices.size == 1 { last } else { "{choices[..choices.size - 1].join(", ")} or {last}" }
}

expect either(["a"]) == "a" and either(["a", "b", "c"]) == "a, b or c"
expect push_sentence(-1) == "You left it 1 level dimmer than forgetting explains."
expect [signed(-3), signed(0), signed(12)] == ["−3", "0", "+12"]
expect [signed_mean(-0.04), signed_mean(-0.5), signed_mean(11.666)] == ["0.0", "−0.5", "+11.7"]
