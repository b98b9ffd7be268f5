<para Headline>Peach Week
<para Body>Now <font Futura><size 18><weight bold><color #C8102E>$2</color></weight></size></font> a pound.
<para Body><size 7>While supplies last.</size>
