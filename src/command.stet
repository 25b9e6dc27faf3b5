// The whole job, from the text of two files to the two results, and what to say if it can't be
// done.
import ./alignment { Clash }
import ./also { Also }
import ./column_order { ColumnClash }
import ./columns { Misnumbered, Placement }
import ./concordance { Entry }
import ./flags
import ./fragment { Fragment, Mistake }
import ./reader
import ./references { Location }
import ./sides { Both }
import ./tablet { Pair, Mismatch }

// One fragment's file, and its line that meets the other fragment.
pub data Input { file_name: Text, contents: Text, line: Text }

pub data Results { transcription: Text, concordance: Text, flags: List<Text> }

pub data Refusal { message: Text }

// What was read from the files, and what the results are written from.
data Join { fragments: Both<Fragment>, whole: Fragment, rows: List<Entry> }

pub fn run(
  inputs: Both<Input>,
  placement: Placement,
  further: [Also] = [],
  is_plain: Bool = false,
) -> Results {
  joined = join(inputs, placement, further) catch Refusal(refusal) {
    fail earliest_refusal(inputs, placement, further, refusal)
  }

  joined.results(is_plain)
}

fn Join.results(take self, is_plain: Bool) -> Results {
  // --plain changes neither of these.
  claim result.concordance == concordance.to_csv(@rows) and result.flags == flags.list(@whole)

  listed = flags.list(@whole)
  if is_plain { @whole.drop_provenance() }
  Results {
    transcription: @whole.transcription(),
    concordance: concordance.to_csv(@rows),
    flags: listed,
  }
}

// Takes the refusal of all the pairs, and returns that of the first one that can't hold with those
// before it. A further pair never makes a refused join possible, so that's found by halving.
fn earliest_refusal(
  inputs: Both<Input>,
  placement: Placement,
  further: [Also],
  take of_all: Refusal,
) -> Refusal {
  var refusal = of_all, accepted = -1, refused = further.size
  while refused - accepted > 1 {
    count = (accepted + refused) / 2
    _ = join(inputs, placement, further[..count]) catch Refusal(earlier) {
      refusal = earlier
      refused = count
      continue
    }

    accepted = count
  }

  culprit = further.get(refused - 1) else return refusal
  Refusal { message: "--also \"{culprit.typed}\": {refusal.message}" }
}

fn join(inputs: Both<Input>, placement: Placement, further: [Also]) -> Join {
  // Each text line of the two files has one row. Its new reference names just one line of the
  // joined tablet, and that line holds its text.
  claim if succeeds {
    is_read_from(result.fragments.first, inputs.first)
      and is_read_from(result.fragments.second, inputs.second)
      and concordance.is_concordance(result.rows, result.fragments, result.whole)
      and result.whole.is_tidy()
  }

  fragments = Both { first: read(inputs.first), second: read(inputs.second) }
  named = Both { first: inputs.first.line, second: inputs.second.line }
  var pairs: List<Pair> = [Pair { lines: find_both(fragments, inputs, named), placement }]
  for pair in further {
    lines = find_both(fragments, inputs, pair.lines)
    pairs.push(Pair { lines, placement: pair.placement })
  }

  joined = tablet.join(fragments, pairs) catch e {
    fail match e {
      Misnumbered(wrong) => explain_mistake(inputs.on(wrong.side), wrong.mistake)
      Mismatch(mismatch) => cannot_meet(explain_mismatch(mismatch))
      ColumnClash(columns_clash) => cannot_meet(explain_clash(columns_clash.clash, "column"))
      Clash(clash) => cannot_meet(explain_clash(clash, "line"))
    }
  }

  rows = concordance.entries(fragments, joined)
  Join { fragments, whole: joined.tablet, rows }
}

spec fn is_read_from(whole: Fragment, input: Input) -> Bool {
  reader.is_read_from(references.text_lines(whole.faces), reader.lines_of(input.contents))
}

fn read(input: Input) -> Fragment {
  reader.read(input.contents, input.file_name) catch mistake {
    fail explain_mistake(input, mistake)
  }
}

fn find_both(fragments: Both<Fragment>, inputs: Both<Input>, lines: Both<Text>) -> Both<Location> {
  Both {
    first: find(fragments.first, inputs.first, lines.first),
    second: find(fragments.second, inputs.second, lines.second),
  }
}

fn find(whole: Fragment, input: Input, line: Str) -> Location {
  references.find(whole, line.trim()) catch e {
    fail Refusal {
      message: match e {
        :malformed => "{line} isn't a line's reference, such as 3' or obverse 2:3'"
        :no_such_line => "{input.file_name} has no line {line}"
        :several(found) => {
          choices = found.map(reference => reference.label()).join(", ")
          "{input.file_name} has more than one line {line}, so name one of: {choices}"
        }
      },
    }
  }
}

fn explain_mistake(input: Input, mistake: Mistake) -> Refusal {
  Refusal { message: "{input.file_name}:{mistake.file_line}: {mistake.message}" }
}

fn cannot_meet(reason: Str) -> Refusal { Refusal { message: "those lines can't meet: {reason}" } }

table explain_mismatch(mismatch: Mismatch) -> Str {
  :same_name       => "the two fragments have the same name"
  :different_faces => "they're on different faces"
}

fn explain_clash(clash: Clash, noun: Str) -> Text {
  match clash {
    :true_numbers_differ =>
      "both have true {noun} numbers, and those disagree (prime any that are a guess)"
    :distances_differ => "the pairs disagree about a distance between {noun}s"
    :crossed => "two pairs cross, so the fragments would have their {noun}s in different orders"
    :above_the_top => "a {noun} would come before {noun} 1"
    :out_of_order => "one fragment's {noun}s would overlap its own, or change their order"
  }
}
