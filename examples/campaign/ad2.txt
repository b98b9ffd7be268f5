<para Body>Plums <font Futura><size 18><weight bold><color #C8102E>$3</color></weight></size></font>, figs <font Futura><size 18><weight bold><color #C8102E>$5</color></weight></size></font>.
<para Body><size 7>Limit <weight bold>two</weight> each.</size>
