fn combined(first: [Note], second: [Note]) -> List<Note> {
  var all = Combined()
  all.add(:first, first)
  all.add(:second, second)
  all.notes
}

test "a file's comment stands for provenance that has the same words" {
  (own, added) = (notes.comment("A alone: broken"), notes.provenance("A alone: broken"))
  other = notes.comment("collated")
  expect combined([added, other], [own]) == [own, other]
  expect combined([own, other], [added]) == [own, other]
  expect combined([added], [added, other]) == [added, other]

  // It does so no more often than a file has it.
  expect combined([added, added], [own]) == [own, added]
  expect combined([added, added], [own, own]) == [own, own]
  expect combined([added, own], [own]) == [added, own]
}
