fn signs_of(text: Str) -> List<Sign> { parse(text) else panic("the line is readable") }

test "each sign carries the marks around it" {
  expect signs_of(`a#?-[na {d}]_utu_`) == [
    Sign { name: "a", condition: :damaged, flags: "?" },
    Sign { name: "na", condition: :lost, joiner: :hyphen },
    Sign { name: "d", condition: :lost, is_determinative: true },
    Sign { name: "utu", joiner: :adjacent, is_logogram: true },
  ]
}

test "a line is written as it was read" {
  text = each(
    "a-na [be-li2-ia ...] x x#",
    "⸢ša₂ ḫa⸣-[ṭu]-ʾu",
    `_[{d}utu] e2_ {d#}suen{ki}`,
    "1/2(disz)# 3(gesz'u) |GA2xAN|? ba!(MA) E2.[GAL]",
    "[...]-li2 a.[...]",
    `[....na a.... {d}….na]`,
  )
  expect write(signs_of(text)) == text
}

test "marks may stand on either side of each other" {
  expect write(signs_of(`a[-na]  {[d]}utu ⸢ki⸣? […]`)) == `a-[na {d}]utu ⸢ki?⸣ [...]`
}

test "a line with a mark that would be lost is unreadable" {
  expect parse(
    each(
      "",
      "b[e]",
      "a [na",
      "na] a",
      "a [   ] na",
      "[a   ] na",
      "[a]#",
      "[a ⸢na⸣]",
      "a-<na>",
      "a [(x)]",
      "_lugal",
      "a-",
      "-a",
      "a #",
      "⌈a-na-ku⌉",
      "1([disz])",
      `{gesz-tug2}`,
      `{d`,
      "%sux lugal",
    )
  ) is none
}

type Name = a | na | x | ellipsis

test "any signs read back as they were written" (
  drawn: List<(Name, Condition, Joiner, Bool, Bool)>,
) {
  var signs = List<Sign>()
  for (name, condition, joiner, is_determinative, is_logogram) in drawn {
    text = if name is :ellipsis { "..." } else { name.name }
    var sign = Sign { name: text, condition, is_determinative, is_logogram }
    if signs.last() is some(before) and (joiner is not :adjacent or can_touch(before, sign)) {
      sign.joiner = joiner
    }

    signs.push(sign)
  }

  if not signs.is_empty() { expect parse(write(signs)) == signs }
}

// Checks each text that has up to `room` more characters.
fn check_order_of_marks(text: Str, room: Int) {
  if parse(text) is some(signs) { expect write(signs) == text.words().list().join(" ") }
  if room == 0 { return }
  for next in ["a", "\{", "}", " ", "-", ".", "+", ":"] {
    check_order_of_marks(text + next, room - 1)
  }
}

test "no brace or joiner changes its place in any short line that can be read" {
  check_order_of_marks("", 6)
}
