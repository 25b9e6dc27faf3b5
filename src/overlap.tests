fn show(steps: [Step]) -> Text {
  steps
    .map(step => match step {
      :first(sign) => "{sign.name}|"
      :second(sign) => "|{sign.name}"
      :both(a, b) => "{a.name}|{b.name}"
    })
    .join(" ")
}

// Returns the one best fit, or the two extremes.
fn fits(first: Str, second: Str) -> List<Text> {
  a = signs.parse(first) else panic("the line is readable")
  b = signs.parse(second) else panic("the line is readable")
  found = fit(a, b, false, :by_evidence) else return []
  var shown: List<Text> = [show(found.first_leftmost), show(found.first_rightmost)]
  shown.dedup()
  shown
}

test "an ellipsis takes the signs that the other reading has there" {
  expect fits("a [b c]", "[...] c") == ["a| b| c|c"]
  expect fits("a [...]", "[...] c") == ["a| ...|... |c"]
  expect fits("a [...]", "a [...]") == ["a|a ...|..."]
}

test "a sign that's restored, or damaged on both, is evidence of an overlap" {
  expect fits("a [b ...]", "[...] b c") == ["a| b|b |c"]
  expect fits("a b# [...]", each("[...] b# c", "[...] ⸢b⸣ c")) == ["a| b|b |c"]
  expect fits("a [x x b ...]", "[...] c d b") == ["a| x|c x|d b|b"]
}

test "traces on both sides of a break may be of one sign or of two" {
  expect fits("a x [...]", "[...] x c") == ["a| x| ...|... |x |c", "a|x x|c"]
}

test "a sign that's intact on either may be shared or repeated" {
  expect fits("a b [...]", each("[...] b c", "[...] b# c")) == ["a| b| ...|... |b |c", "a| b|b |c"]
}

test "a sign may fit in several places" {
  expect fits("[a b a]", "[...] a [...]") == ["a| b| a|a", "a|a b| a|"]
}

test "readings that can't both be right don't fit" {
  expect fits("a [b]", each("[a] c", "[a] b c", "[x x x]", "[...] c", "[a] _b_")) == []
  expect fits("a!(B)", "a!(C)") == []
}
