// Tests write a transcription on one line, with "; " for each line break.
import ./fragment { Fragment }
import ./reader

pub fn expand(short: Str) -> Text { short.replace("; ", "\n") }

pub fn of(transcription: Str) -> Text { transcription.lines().join("; ") }

pub fn without_sources(transcription: Str) -> Text {
  transcription.lines().filter(line => not line.starts_with("# from")).join("; ")
}

pub fn read(short: Str, name: Str) -> Fragment { reader.read(expand(short), name) }
