<weight bold>Everything must go</weight> now
Come and get it <weight bold>now</weight>
