// A blank line has a look, and keeps it.
import server/scenarios
import ./machine { expect_cleaned }

test "a spacer keeps its size" with scenarios {
  expect_cleaned(
    "One\n<size 36></size>\nTwo\n",
    "<para Body>One\n<para Body><size 36></size>\n<para Body>Two\n",
    "1 before, 1 after",
  )
}

test "a blank line in small print stays small, and counts for a suggestion" with scenarios {
  expect_cleaned(
    "<size 7>Terms apply.\n\nSee store.</size>\n",
    """
      <para Body><size 7>Terms apply.</size>
      <para Body><size 7></size>
      <para Body><size 7>See store.</size>

      """,
    "For 3 paragraphs (lines 1, 2, 3)",
  )
}

test "a blank line gets the paragraph style that fits it" with scenarios {
  expect_cleaned(
    "<font Futura><size 24><weight bold><color #C8102E>Summer\n\nSale</color></weight></size></font>\n",
    "<para Headline>Summer\n<para Headline>\n<para Headline>Sale\n",
    "12 before, 0 after",
  )
}

test "a blank line gets the character style that fits it" with scenarios {
  expect_cleaned(
    "<weight bold><size 36>\r\n</size></weight>Two\r\n",
    "<para Body><char Strong><size 36></size></char>\r\n<para Body>Two\r\n",
    "2 before, 1 after",
  )
}

test "a blank line that needs no tags has none" with scenarios {
  expect_cleaned(
    "<size 7>One\n</size>\n\n<para Headline>\n<size 10></size>\nTwo\n",
    "<para Body><size 7>One</size>\n\n\n<para Headline>\n\n<para Body>Two\n",
    "1 before, 1 after",
  )
}

test "a blank line's near match is reported, and snapped on request" with scenarios {
  expect_cleaned(
    "<size 13.9></size>\n<size 24.2></size>\n",
    "<para Body><size 14></size>\n<para Body><size 24.2></size>\n",
    "size 24.2 is near 24 (line 2)",
    options: "--snap 13.9",
  )
}

test "a blank line has its look at its last opening tag, other than <para>" with scenarios {
  expect_cleaned(
    "<size 36></size><font Didot></font>\n<size 4><para Subhead></size>\n",
    "<para Body><font Didot></font>\n<para Subhead><size 4></size>\n",
    "2 before, 2 after",
  )
}

test "tags around nothing are dropped beside text, and after the last line ending" with scenarios {
  expect_cleaned("Sale<size 36></size>\n<size 36></size>", "<para Body>Sale\n", "0 before, 0 after")
}
