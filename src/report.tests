import ./copy_reader
import ./samples { house }

fn counted(text: Str) -> Int {
  override_count(house(), copy_reader.parse(house(), text).paragraphs)
}

test "a stretch that's tagged in several ways counts as its most cluttered run" {
  plain = "<char Price>a</char>"
  cluttered = "<weight bold><color Brand Red>b</color></weight>"
  expect counted(plain) == 0
  expect counted(each(cluttered, plain + cluttered, cluttered + plain, plain + cluttered + plain))
    == 2
  expect counted("{cluttered} {cluttered}\n{cluttered}") == 6
}
