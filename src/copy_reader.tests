import ./samples { house }

// Lists each run as its text, size and weight, with a slash between paragraphs.
fn seen(text: Str) -> Text {
  read = parse(house(), text) catch e { return "{e.line}:{e.column}: {e.message}" }
  read.paragraphs.map(paragraph => paragraph.runs.map(run => shown(run)).join(" ")).join("/")
}

fn shown(run: Run) -> Text {
  "{run.text}:{run.look.size.text().without_trailing_zeros()}:{run.look.weight}"
}

test "a line that names no paragraph style has the sheet's first" {
  expect seen("<para Headline>a\nb\r\nc\rd\n") == "a:24:700/b:10:400/c:10:400/d:10:400/"
}

test "only a <para> tag chooses a line's style, even if it names the sheet's first" {
  read = parse(house(), "<para Body>a\nb\n<size 7><para Body>\n</size>\n")
  expect read.paragraphs.map(line => line.is_style_chosen) == [true, false, true, false, false]
}

test "tags nest, overlap and run on into later lines" {
  expect seen("<size 8>a<size 9>b</size>c</size>d") == "a:8:400 b:9:400 c:8:400 d:10:400"
  expect seen("<size 8>a<weight 500>b</size>c</weight>") == "a:8:400 b:8:500 c:10:500"
  expect seen("<size 8>a\n<para Headline>b</size>c") == "a:8:400/b:8:700 c:24:700"
}

test "a manual tag beats a character style, whichever is inside" {
  expect seen("<weight 300><char Strong>a</char></weight>") == "a:10:300"
  expect seen("<char Strong><weight 300>a</weight>b</char>") == "a:10:300 b:10:700"
}

test "tags that change nothing don't split a run" {
  expect seen("a<size 10>b</size><size 99></size> << c > d") == "ab < c > d:10:400"
}

test "what can't be understood is refused, with its place" {
  expect seen("a\ré<b>") == "2:2: <b> isn't one of para, char, font, size, weight and color"
  expect seen("1 < 2\n>") == "1:3: this tag has no >. For a less-than sign, write <<"
  expect seen("\r\na<size 9>b<char Strong>") == "2:2: this tag is never closed"
  expect seen("<char Strong>") == "1:1: this tag is never closed"
  expect seen("a</size>") == "1:2: no <size> is open here"
  expect seen("<size 9></size 9>") == "1:9: expected just </size>"
  expect seen("<para Strong>") == `1:1: there's no paragraph style "Strong"`
  expect seen("<char Body>") == `1:1: there's no character style "Body"`
  expect seen("<size big>").starts_with(`1:1: "big" isn't a size`)
  expect seen(each("a<para Body>", "<para Body><para Body>", "</para>"))
    .ends_with("a line has one <para> tag, before its text, and doesn't close it")
}

test "a style's name has to match exactly" {
  character = each("Str", "ong", "strong", "Stronger", "")
  expect seen("<char {character}>a</char>") == "1:1: there's no character style \"{character}\""
  paragraph = each("Head", "line", "headline", "Headlines", "")
  expect seen("<para {paragraph}>a") == "1:1: there's no paragraph style \"{paragraph}\""
}
