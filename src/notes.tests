fn kind(text: Str) -> Kind? { parse(text)?.kind }

expect kind(each("# 3 lines broken", "#tr.en: to my lord", ">>Q000001 4")) == :comment
expect kind(each("$ single ruling", "$ 2 lines blank", "$ (seal impression)")) == :remark
expect kind("1. a-na") is none
expect kind("$ traces of 2 lines, break") == :gap(2)

test "a gap's length is known only if it's given exactly" {
  expect kind(each("$ 3 lines broken", "$ (Three lines missing)", "$ gap of 3 lines")) == :gap(3)
  expect kind(
    each(
      "$ beginning broken",
      "$ n lines broken",
      "$ about 3 lines broken",
      "$ at least 3 lines missing",
      "$ 3-4 lines broken",
      "$ 3? lines broken",
      "$ 3 lines broken?",
      "$ 3 columns missing",
      "$ (gap of unknown length)",
    )
  ) == :gap(none)
}

table RemarkWord | text: Str {
  ruling         | "ruling"
  rulings        | "Rulings"
  blank          | "BLANK"
  space          | "space"
  uninscribed    | "uninscribed"
  seal           | "Seal"
  impression     | "impression"
  erased         | "erased"
  erasure        | "eRaSuRe"
  drawing        | "drawing"
}

const punctuation: List<Text> = [
  " ", "\t", "(", ")", "[", "]", "⸢", "⸣", "“", "”", "?", "!", ":", "/", "-", "_", "—", "،",
]

test "any other $ line is a gap of unknown length, unless it has a word for a remark" {
  word = each(RemarkWord.all).text
  for before in punctuation {
    for after in punctuation {
      expect kind("$ one{before}{word}{after}here") == :remark
      expect kind("$ 3 lines{before}unreadable{after}") == :gap(none)
    }
  }

  expect kind("${word}") == :remark
  for longer in ["un{word}", "{word}ed", "š{word}", "{word}2"] {
    expect kind("$ {longer}") == :gap(none)
  }

  expect kind("$ {word} broken") == :gap(none)
}

expect kind(each("$", "$ [3 lines broken]", "$ several lines unreadable", "$ مكسور")) == :gap(none)

test "a gap that the join describes reads back as that gap" {
  note = gap(each(none, 1, 12000))
  expect parse(note.text) == note
}

test "so does a gap of any length" (length: Count) { expect parse(gap(length).text) == gap(length) }

test "gaps in a row add up, unless one is of unknown length" {
  known = ["$ 2 lines broken", "$ single ruling", "$ 1 line traces"].filter_map(text => parse(text))
  expect lost_lines(known) == 3
  expect lost_lines(known + [Note { kind: :gap(none), text: "$ broken" }]) is none
}

test "a number is a gap's length where it counts lines, and never where it names one" {
  (number, count) = each(("1", 1), ("12", 12), ("Three", 3), ("(4)", 4))
  for loss in words_for_loss {
    for wording in ["* {loss}", "(* is {loss}.)", "* are {loss} away", "{loss} of *", "{loss}, *"] {
      for noun in ["line", "Lines"] {
        expect kind("$ " + wording.replace("*", "{number} {noun}")) == :gap(count)
        expect kind("$ " + wording.replace("*", "{noun} {number}")) == :gap(none)
      }
    }
  }
}

fn ends_text(text: Str) -> Bool { parse(text)?.says_rest_is_blank() == true }

test "a remark says that the rest is blank if it has a word for each, in any order" {
  (rest, blank) = (each("rest", "REMAINDER"), each("Blank", "uninscribed"))
  for mark in punctuation {
    expect ends_text("${rest}{mark}{blank}") and ends_text("$ {blank} for the{mark}{rest}{mark}")
  }

  for other in [
    "$ {blank}",
    "$ {rest} erased",
    "$ {rest}ored {blank}",
    "$ seal, {rest} {blank}2",
    "$ {rest} {blank} or broken",
    "# {rest} {blank}",
  ] {
    expect not ends_text(other)
  }
}

fn loses_columns(text: Str) -> Bool { parse(text)?.says_columns_are_lost() == true }

expect loses_columns(
  each("$ 2 COLUMNS lost", "$ [columns]", "$1 column broken", "$ (One  column gone)")
)

expect not loses_columns(
  each(
    "$ column 1 broken",
    "$ 11 column lost",
    "$ rest of column lost",
    "$ 2 columns blank",
    "# 2 columns lost",
  )
)

fn loses_reverse(text: Str) -> Bool { parse(text)?.says_reverse_is_lost() == true }

expect loses_reverse(each("$reverse broken", "$ ( Reverse lost? )", "$ eroded reverse."))

expect not loses_reverse(
  each(
    "$ reverse",
    "$ reverse blank",
    "$ reverse gone",
    "$ top of reverse broken",
    "# reverse broken",
  )
)
