// Which paragraph style a line with no <para> tag gets.
import server/scenarios
import /src/samples { bold_styles, callout, fine, footnote, legal, small_styles }
import ./machine { expect_cleaned }

test "an untagged line of small print gets a paragraph style, and a footnote mark doesn't"
    with scenarios {
  expect_cleaned(
    """
      Peaches<size 7>1</size>
      <size 7>While supplies last.</size>
      See you soon.

      """,
    """
      <para Body>Peaches<char Fine>1</char>
      <para Legal>While supplies last.
      <para Body>See you soon.

      """,
    "Overrides: 2 before, 0 after.",
    more_styles: small_styles,
  )
}

test "a bold line with one plain word gets the bold paragraph style, and not the reverse"
    with scenarios {
  expect_cleaned(
    """
      <weight bold>Everything must go</weight> now
      Come and get it <weight bold>now</weight>
      <weight bold>Members save more.</weight>

      """,
    """
      <para Callout>Everything must go<char Plain> now</char>
      <para Body>Come and get it <char Strong>now</char>
      <para Callout>Members save more.

      """,
    "Overrides: 3 before, 0 after.",
    more_styles: bold_styles,
  )
}

test "a space, an accented letter and << are one character each" with scenarios {
  expect_cleaned(
    """
      <weight bold>Café</weight> now
      <weight bold>A<<B</weight> ok
      <weight bold>A B C</weight> now

      """,
    """
      <para Body><char Strong>Café</char> now
      <para Body><char Strong>A<<B</char> ok
      <para Callout>A B C<char Plain> now</char>

      """,
    "Overrides: 3 before, 0 after.",
    more_styles: bold_styles,
  )
}

test "characters decide an untagged line's style, and not stretches" with scenarios {
  expect_cleaned(
    """
      <font Futura><size 14><weight bold>A</weight> big summer sale<weight bold>!</weight></size></font>

      """,
    "<para Deck><char Strong>A</char> big summer sale<char Strong>!</char>\n",
    "Overrides: 8 before, 0 after.",
    more_styles: bold_styles,
  )
}

test "an untagged blank line counts as one character" with scenarios {
  expect_cleaned(
    """
      <size 7>Terms apply.

      See store.</size>

      <size 7>While supplies last.</size>*

      """,
    """
      <para Legal>Terms apply.
      <para Legal>
      <para Legal>See store.

      <para Body><char Fine>While supplies last.</char>*

      """,
    "Overrides: 4 before, 0 after.",
    more_styles: small_styles,
  )
}

test "an untagged line's style goes by its look after --snap" with scenarios {
  expect_cleaned(
    "<size 7.2>One per customer.</size>\n<size 6.9>No rain checks.</size>\n",
    "<para Legal>One per customer.\n<para Body><size 6.9>No rain checks.</size>\n",
    "Overrides: 2 before, 1 after.",
    options: "--snap 7.2",
    more_styles: small_styles,
  )
}

test "an adopted paragraph style is used for untagged lines" with scenarios {
  expect_cleaned(
    """
      <size 7>One</size>
      <size 7>Two</size>
      <size 7>Three</size>
      A<size 7>1</size> B<size 7>2</size> C<size 7>3</size>

      """,
    """
      <para Body 7pt>One
      <para Body 7pt>Two
      <para Body 7pt>Three
      <para Body>A<char 7pt>1</char> B<char 7pt>2</char> C<char 7pt>3</char>

      """,
    "Overrides: 6 before, 0 after.\nAdopted: paragraph Body 7pt.\nAdopted: character 7pt.",
    options: "--adopt new",
  )
}

test "an untagged line keeps an applied character style, unless losing it saves an override"
    with scenarios {
  expect_cleaned(
    """
      <char Kicker><size 14>Sale</size></char>
      <char Kicker><font Futura><size 14>Today</size></font></char>

      """,
    """
      <para Body><char Kicker><size 14>Sale</size></char>
      <para Subhead>Today

      """,
    "Overrides: 3 before, 1 after.",
    more_styles: """
      [character Kicker]
      size = 12
      weight = bold

      """,
  )
}

test "a character style that would be replaced counts as lost, but not on a tagged line"
    with scenarios {
  expect_cleaned(
    """
      <weight bold>Everything must go</weight><char Fine> see terms</char>
      <weight bold>Everything must go</weight><size 7> see terms</size>
      <para Callout>Sale<char Fine><weight regular> see terms</weight></char>

      """,
    """
      <para Body><char Strong>Everything must go</char><char Fine> see terms</char>
      <para Callout>Everything must go<char Footnote> see terms</char>
      <para Callout>Sale<char Footnote> see terms</char>

      """,
    "Overrides: 4 before, 0 after.",
    more_styles: callout + fine + footnote,
  )
}

test "if an untagged line has to lose a character style, the fewest characters do" with scenarios {
  expect_cleaned(
    """
      <char Fine><weight bold>No refunds</weight> ever</char>
      <char Fine><weight bold>No</weight> refunds</char>
      <char Fine><weight bold>Café</weight> tax</char>

      """,
    """
      <para Callout><char Fine>No refunds</char><char Footnote> ever</char>
      <para Body><char Warning>No</char><char Fine> refunds</char>
      <para Body><char Warning>Café</char><char Fine> tax</char>

      """,
    "Overrides: 3 before, 0 after.",
    more_styles: callout + fine + footnote + "[character Warning]\nsize = 7\nweight = bold\n",
  )
}

test "of the styles that lose nothing, an untagged line gets the one that styles the least"
    with scenarios {
  expect_cleaned(
    """
      <weight bold>Everything is </weight><char Price>$2</char>
      <char Fine>Prices may vary.</char>
      <size 7>Prices may vary.</size>

      """,
    """
      <para Callout>Everything is <char Price>$2</char>
      <para Body><char Fine>Prices may vary.</char>
      <para Legal>Prices may vary.

      """,
    "Overrides: 2 before, 0 after.",
    more_styles: callout + legal + fine,
  )
}
