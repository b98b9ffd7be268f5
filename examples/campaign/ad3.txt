<para Body><size 7>Prices may vary.</size>
<para Body>By <font Didot>Harbor</font>.
