// The whole job, from the text of two files to the two results, and what to say if it can't be
// done.
import ./alignment { Clash }
import ./columns { Misnumbered, Placement }
import ./concordance
import ./faces { ColumnClash }
import ./fragment { Fragment, Mistake }
import ./pair { Pair }
import ./reader
import ./references { Location }
import ./tablet { Mismatch }

// One fragment's file, and its line that meets the other fragment.
pub data Input { file_name: Text, contents: Text, line: Text }

pub data Results { transcription: Text, concordance: Text, flags: List<Text> }

pub data Refusal { message: Text }

pub fn run(inputs: Pair<Input>, placement: Placement) -> Results {
  fragments = Pair { first: read(inputs.first), second: read(inputs.second) }
  meeting = Pair {
    first: find(fragments.first, inputs.first),
    second: find(fragments.second, inputs.second),
  }

  joined = tablet.join(fragments, meeting, placement) catch e {
    fail match e {
      Misnumbered(wrong) => explain_mistake(inputs.on(wrong.side), wrong.mistake)
      Mismatch(mismatch) => cannot_meet(explain_mismatch(mismatch))
      ColumnClash(columns_clash) => cannot_meet(explain_clash(columns_clash.clash, "column"))
      Clash(clash) => cannot_meet(explain_clash(clash, "line"))
    }
  }

  Results {
    transcription: joined.tablet.transcription(),
    concordance: concordance.to_csv(concordance.entries(fragments, joined.moves)),
    flags: tablet.flags(joined.tablet),
  }
}

fn read(input: Input) -> Fragment {
  reader.read(input.contents, input.file_name) catch mistake {
    fail explain_mistake(input, mistake)
  }
}

fn find(whole: Fragment, input: Input) -> Location {
  references.find(whole, input.line.trim()) catch e {
    fail Refusal {
      message: match e {
        :malformed => "{input.line} isn't a line's reference, such as 3' or obverse 2:3'"
        :no_such_line => "{input.file_name} has no line {input.line}"
        :several(found) => {
          choices = found.map(reference => reference.label()).join(", ")
          "{input.file_name} has more than one line {input.line}, so name one of: {choices}"
        }
      },
    }
  }
}

fn explain_mistake(input: Input, mistake: Mistake) -> Refusal {
  Refusal { message: "{input.file_name}:{mistake.file_line}: {mistake.message}" }
}

fn cannot_meet(reason: Str) -> Refusal { Refusal { message: "those lines can't meet: {reason}" } }

table explain_mismatch(mismatch: Mismatch) -> Str {
  :same_name       => "the two fragments have the same name"
  :different_faces => "they're on different faces"
}

fn explain_clash(clash: Clash, noun: Str) -> Text {
  match clash {
    :true_numbers_differ =>
      "both have true {noun} numbers, and those disagree (prime any that are a guess)"
    :above_the_top => "a {noun} would come before {noun} 1"
    :out_of_order => "one fragment's {noun}s would overlap its own, or change their order"
  }
}
