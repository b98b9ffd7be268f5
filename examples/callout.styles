# These styles give a partly bold line two ways to get the same look.

[paragraph Body]
font = Garamond
size = 10
weight = regular
color = #000

[paragraph Callout]
based on = Body
weight = bold

[character Strong]
weight = bold

[character Plain]
weight = regular
