// Reads the command line and the two files, and prints or saves the results.
import cli
import file_trees
import io
import printf
import system
import ./also { Also }
import ./columns { Placement }
import ./command { Input, Refusal, Results }
import ./sides { Both }

// Joins the transcriptions of two fragments of one clay tablet.
//
// LINE1 of FILE1 and LINE2 of FILE2 are parts of the same line, unless you give --below. Write a
// line as "3'", "reverse 3'" or, with its column, "obverse 2:3'".
//
// A PAIR is a line of FILE1, then =, over or under, and a line of FILE2, as in "r 5 over r 1'".
data Options {
  first: cli.File,
  first_line: Text,
  second: cli.File,
  second_line: Text,
  below: Bool,       // LINE2 is the line just below LINE1
  beside: Bool,      // the fragment in FILE2 lies to the right of the one in FILE1
  also: List<Also>,  // a further pair of lines that meet, on any face
  plain: Bool,       // leave out the join's notes on sources, except readings that can't be merged
  out: cli.File?,    // save joined.atf and concordance.csv in this new folder, and don't print them
}
  // --below is about the first pair alone, so --beside may be about another.
  where not (below and beside) or also.any(pair => pair.placement is :same_line),
    "give --below or --beside, not both"

Options is cli.Cli {
  first as "FILE1",
  first_line as "LINE1",
  second as "FILE2",
  second_line as "LINE2",
  also as "--also PAIR",
  out as "--out FOLDER"
}

fn Options.placement(self) -> Placement {
  if @below { :below } else if @beside { :beside } else { :same_line }
}

fn Options.further(self) -> List<Also> {
  @also.map(pair => if @beside and pair.placement is :same_line {
    Also { ..pair, placement: :beside }
  } else {
    pair
  })
}

fn read_input(file: cli.File, line: Str) -> Input {
  // The name goes into the transcription if the file has no & line.
  file_name = printf.replace_control_chars(file.text())
  Input { file_name, contents: io.read_text(file.path()), line }
}

// The folder appears whole or not at all. It has to be new, since catalogers go on to edit a
// result.
fn save(results: Results, folder: Path) {
  options = system.TreeOptions { max_total_bytes: Size.largest(), mode: 0o666 }
  file_trees.save_tree_with(folder, options, (edit tree) => {
    tree.add_file("joined.atf", fill: add => add(results.transcription))

    // Without a byte-order mark, Excel garbles names that aren't ASCII.
    tree.add_file("concordance.csv", fill: add => add("\u{feff}{results.concordance}"))
  })
}

fn report(exit_code: u8, message: Str) -> u8 {
  io.print_error("tablet-join: {message}")
  exit_code
}

fn main() -> u8 {
  options = cli.read<Options>("tablet-join") catch e { return cli.report(e) }
  inputs = Both {
    first: read_input(options.first, options.first_line),
    second: read_input(options.second, options.second_line),
  } catch e {
    return report(2, e.unquoted())
  }

  results = command.run(
    inputs,
    options.placement(),
    options.further(),
    options.plain,
  ) catch Refusal(refusal) {
    return report(1, refusal.message)
  }

  if options.out is some(folder) {
    save(results, folder.path()) catch e { return report(3, "can't save {folder.text()}: {e}") }
  } else {
    io.with_stdout(add => add("{results.transcription}\n{results.concordance}")) catch e {
      return report(3, "the output is incomplete: {e}")
    }
  }

  for flag in results.flags { io.print_error(flag) }
  0
}
