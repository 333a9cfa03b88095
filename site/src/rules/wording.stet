// How figures are put into words.
import ./background { Background }
import ./evidence { Estimate, Verdict }

// These use a true minus sign, and give zero no sign.
pub fn signed(levels: Int) -> Text { "{sign(levels)}{levels.abs()}" }

fn signed_mean(levels: F64) -> Text {
  tenths = (levels * 10.0).round().to_int_clamped(-9999, 9999)
  "{sign(tenths)}{tenths.abs() / 10}.{tenths.abs() % 10}"
}

fn sign(number: Int) -> Str {
  if number < 0 { "−" } else if number > 0 { "+" } else { "" }
}

pub fn estimate_text(estimate: Estimate) -> Text {
  "{signed_mean(estimate.mean)} ± {estimate.margin.to_fixed(1)}"
}

pub table verdict_text(verdict: Verdict) -> Str {
  :untried          => "Not met yet"
  :unclear          => "Can’t tell yet"
  :perhaps_brighter => "Perhaps brighter, but it could be chance"
  :perhaps_dimmer   => "Perhaps dimmer, but it could be chance"
  :looks_brighter   => "It looks brighter"
  :looks_dimmer     => "It looks dimmer"
}

pub fn push_sentence(background: Background, push: Int) -> Text {
  if push == 0 { return "It didn’t move you at all." }
  way = if push > 0 { "brighter" } else { "dimmer" }
  left = "You left it {push.abs().with_noun("level", "levels")} {way} than forgetting explains."

  // An ember that looks brighter gets shaded, so the usual push is against the way that it seems.
  is_usually_shaded = background.seems == :brighter
  usual = if is_usually_shaded { "looks brighter gets shaded" } else { "looks duller gets fanned" }
  relation = if (push < 0) == is_usually_shaded { "the way" } else { "the opposite of the way" }
  "{left} That’s {relation} that this illusion usually pushes: an ember that {usual}."
}

pub fn either(choices: [Text]) -> Text {
  last = choices.last() else return ""
  if choices.size == 1 { last } else { "{choices[..choices.size - 1].join(", ")} or {last}" }
}

expect either(["a"]) == "a" and either(["a", "b", "c"]) == "a, b or c"
expect push_sentence(:alley, 0) == "It didn’t move you at all."

expect push_sentence(:alley, -1)
  == "You left it 1 level dimmer than forgetting explains. That’s the way that this illusion usually pushes: an ember that looks brighter gets shaded."

expect [signed(-3), signed(0), signed(12)] == ["−3", "0", "+12"]
expect [signed_mean(-0.04), signed_mean(-0.5), signed_mean(11.666)] == ["0.0", "−0.5", "+11.7"]
