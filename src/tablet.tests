import ./reader
import ./shorthand

fn joined(first: Str, first_line: Str, second: Str, second_line: Str) -> Fragment {
  fragments = Both { first: shorthand.read(first, "A"), second: shorthand.read(second, "B") }

  lines = Both {
    first: references.find(fragments.first, first_line),
    second: references.find(fragments.second, second_line),
  }

  join(fragments, [Pair { lines, placement: :same_line }]).tablet
}

test "the tablet has both fragments' headers, and their faces in reading order" {
  tablet = joined(
    "&P1 = IM 1; #atf: lang akk; @reverse; 1. a; @left; 1. c",
    "r 1",
    "&P2 = IM 2; #atf: lang akk; # burnt; @tablet; @obverse; 1'. b; @reverse?; 1'. [a]",
    "r 1'",
  )

  expect tablet.transcription() == """
    &P1 + P2 = IM 1 + IM 2
    #atf: lang akk
    # burnt
    @tablet
    @obverse
    1'. b
    # from IM 2 obverse 1'
    @reverse?
    1. a
    # from IM 1 reverse 1: a
    # from IM 2 reverse 1': [a]
    @left
    1. c
    # from IM 1 left 1

    """
  expect flags.list(tablet) == []
}

test "flags are listed with their places, and outlast another join" {
  tablet = joined("@tablet; @obverse; 1. a", "1", "@prism; @obverse; 1. b", "1")
  conflict = "obverse 1: CONFLICT: the two readings below disagree"
  expect flags.list(tablet) == ["A + B: CHECK: B calls the object @prism", conflict]

  larger = joined(tablet.transcription(), "1", "&C; @obverse; 1'. [a]; 2'. c", "1'")
  expect flags.list(larger) == ["A + B + C: CHECK: B calls the object @prism", conflict]
  expect larger.transcription().contains("# from B obverse 1: b\n")
}

expect joined("@obverse; 1. a", "1", "@reverse; 1. a", "1") fails :different_faces
expect joined("&C; @obverse; 1. a", "1", "&C; @obverse; 1. a", "1") fails :same_name

test "one cataloger's doubt about a face isn't dropped for the other's damage mark" {
  expect joined("@obverse#; 1. a", "1", "@obverse?; 1. [a]", "1").faces[0].heading == "obverse#?"
}

test "a face's heading has each mark that either fragment gives it, once" {
  name = each("obverse", "seal 1")
  choices = ["", "?", "!", "#", "*", " ?", "#?", "?!*"]
  for first in choices {
    for second in choices {
      tablet = joined("@{name}{first}; 1. a", "1", "@{name}{second}; 1. [a]", "1")
      face = reader.read(tablet.transcription(), "joined").faces[0]
      expect face.name == name
      for mark in ["?", "!", "#", "*"] {
        expect face.heading.count(mark) == max(first.count(mark), second.count(mark))
      }
    }
  }
}

test "an earlier flag is still listed after a cataloger writes a gap above it" {
  tablet = joined("@obverse; 1. a; $ rest broken; # CONFLICT: old", "1", "@obverse; 1. [a]", "1")
  expect flags.list(tablet) == ["obverse 1: CONFLICT: old"]
}

test "a flag is listed wherever it stands in a transcription" {
  lines = [
    "&A", "@tablet", "$ worn", "@obverse", "$ blank space", "@column 1", "$ broken", "1'. a",
    "$ ruling", "$ 2 lines broken", "4'. b", "$ rest broken", "@column 2", "$ broken", "@reverse",
    "$ broken", "@left", "$ broken", "1'. c",
  ]
  at = each(0..=lines.size)
  first = lines[..at].join("; ") + "; # CHECK: old; " + lines[at..].join("; ")
  listed = flags.list(joined(first, "o 1'", "@obverse; 1'. [a]", "1'"))
  expect listed.size == 1 and listed[0].ends_with(": CHECK: old")
}

test "a lost reverse that's noted on another face than the obverse is a gap of lines" {
  tablet = joined("@reverse; 1. a; $ reverse broken", "1", "@reverse; 1. [a]; 2. b", "1")
  expect tablet.transcription().contains("# A alone: reverse broken\n2. b\n")
}
