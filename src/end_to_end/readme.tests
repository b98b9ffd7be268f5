// The examples in README.md.
import server/scenarios { run_command }
import ./machine { with_tool }

test "the example in README.md" with scenarios {
  with_tool(() => {
    result = run_command("-s house flyer --snap colors")
    expect result.exit_code == 0
    expect result.stdout == """
      <para Headline>Summer Sale
      <para Subhead><size 13.9>This weekend only</size>
      <para Body>Peaches, <char Price>$2</char> a pound
      <para Body>Cherries, <char Price>$4</char> a pound
      <para Body><size 7>While supplies last.</size>
      <para Body><size 7>Limit <char Strong>two</char> per customer.</size>
      <para Body><size 7>Prices may vary by store.</size>

      """
    expect result.stderr == """
      Overrides: 17 before, 6 after.
      Not changed: size 13.9 is near 14 (line 2).
      Changed: color #C9112E is now Brand Red (line 4).

      Suggested styles, to add to the sheet:

      # For 3 paragraphs (lines 5, 6, 7).
      [paragraph Body 7pt]
      based on = Body
      size = 7

      """
  })
}
