// The $ lines that tests draw, for fragments that needn't be true of any tablet. Each test narrows
// them to the kinds that it's about.
pub type Said =
  | counted(Counted)
  | uncounted
  | rest_of_column
  | ruling
  | rest_blank
  | seal
  | seal_in_gap
  | one_column
  | two_columns
  | some_columns
  | no_reverse

pub type Counted = Int where 1 <= it <= 5

pub fn Said.text(self) -> Text {
  match self {
    :counted(count) => "$ {count} lines broken"
    :uncounted => "$ broken"
    :rest_of_column => "$ rest of column broken"
    :ruling => "$ ruling"
    :rest_blank => "$ rest blank"
    :seal => "$ seal"
    :seal_in_gap => "$ broken\n$ seal\n$ worn"
    :one_column => "$ (1 column broken)"
    :two_columns => "$ 2 columns broken"
    :some_columns => "$ several Columns missing"
    :no_reverse => "$ reverse broken"
  }
}

pub fn written(all: [Said]) -> Text { all.map(said => "{said.text()}\n").join("") }
