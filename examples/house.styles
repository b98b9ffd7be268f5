# The house styles of Harbor Market.

[colors]
Ink = cmyk(0, 0, 0, 100)
Brand Red = #C8102E

[paragraph Body]
font = Garamond
size = 10
weight = regular
color = Ink

[paragraph Subhead]
based on = Body
font = Futura
size = 14
weight = bold

[paragraph Headline]
based on = Subhead
size = 24
color = Brand Red

[character Strong]
weight = bold

[character Price]
based on = Strong
color = Brand Red
