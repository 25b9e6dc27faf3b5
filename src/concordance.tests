import ./reader
import ./references { Location }

test "each line has a row, with its old and new references" {
  fragments = Both {
    first: reader.read("&IM 1, a\n@obverse\n@column 2\n1. a [b]\n2. c\n@reverse\n4'. e", "A"),
    second: reader.read("&IM 2\n@obverse\n1'. [a] b\n2'. d\n3'. f", "B"),
  }

  top = Location { face: 0, column: 0, line: 0 }
  pair = tablet.Pair { lines: Both { first: top, second: top }, placement: :same_line }
  joined = tablet.join(fragments, [pair])
  expect to_csv(entries(fragments, joined)) == """
    fragment,file line,old reference,new reference,outcome
    "IM 1, a",4,obverse 2:1,obverse 2:1,merged
    "IM 1, a",5,obverse 2:2,obverse 2:2,conflict
    "IM 1, a",7,reverse 4',reverse 4',single
    IM 2,3,obverse 1',obverse 2:1,merged
    IM 2,4,obverse 2',obverse 2:2,conflict
    IM 2,5,obverse 3',obverse 2:3,single

    """
}
