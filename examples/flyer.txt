<font Futura><size 24><weight bold><color #C8102E>Summer Sale</color></weight></size></font>
<font Futura><size 13.9><weight bold>This weekend only</weight></size></font>
<font Garamond>Peaches, <weight bold><color #C8102E>$2</color></weight> a pound</font>
Cherries, <weight 700><color #C9112E>$4</color></weight> a <size 10>pound</size>
<size 7>While supplies last.</size>
<size 7>Limit <weight bold>two</weight> per customer.</size>
<size 7>Prices may vary by store.</size>
