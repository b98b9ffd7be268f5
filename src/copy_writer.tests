import ./clutter { Step, cluttered }
import ./samples { house }

fn rewritten(text: Str) -> Text { write(house(), copy_reader.parse(house(), text)) }

test "tags that change nothing are dropped" {
  expect rewritten("<size 9><size 10>a</size></size><font Garamond> << b</font>")
    == "<para Body>a << b"
}

test "neighbors share a tag, and the longer tag goes outside" {
  expect rewritten("<char Strong><size 9>a</size></char><size 9>b</size>")
    == "<para Body><size 9><char Strong>a</char>b</size>"
}

test "each line closes its own tags" {
  expect rewritten("<size 9>a\nb</size>")
    == "<para Body><size 9>a</size>\n<para Body><size 9>b</size>"
}

test "line endings, blank lines and a byte order mark are kept" {
  text = each("", "\u{FEFF}<para Body>a\r\n\r\n", "\n<para Headline>\n", "\r<para Body>\n")
  expect rewritten(text) == text
}

test "the check refuses a blank line that has lost its look" {
  wanted = copy_reader.parse(house(), "<size 36></size>\n")
  expect reads_back(house(), "<size 36>\n</size>", wanted)
  expect not reads_back(house(), each("\n", "<para Body>\n", "<size 36> </size>\n"), wanted)
}

test "the check refuses text that differs in any way" {
  wanted = copy_reader.parse(house(), "<size 9>ab</size>\n")
  expect reads_back(house(), "<size 9>a</size><size 9.0>b</size>\n", wanted)
  wrong =
    each("<size 9>a</size>b\n", "<size 9>ac</size>\n", "<size 9>ab</size>", "<size 9>ab\n", "")
  expect not reads_back(house(), wrong, wanted)
}

test "the check refuses other styles, line endings or marks, even if the looks are the same" {
  styles = house("[paragraph Twin]\nbased on = Body")
  wanted = copy_reader.parse(styles, "<weight bold>a</weight>\n")
  wrong = each(
    "<para Twin><weight bold>a</weight>\n",
    "<char Strong>a</char>\n",
    "<weight bold>a</weight>\r\n",
    "\u{FEFF}<weight bold>a</weight>\n",
  )
  expect reads_back(styles, "<para Body><weight bold>a</weight>\n", wanted)
  expect not reads_back(styles, wrong, wanted)
}

test "any copy reads back the same" (steps: List<Step>) {
  text = cluttered(steps)
  expect copy_reader.parse(house(), rewritten(text)).matches(copy_reader.parse(house(), text))
}
