MILL LANE

I was born in the spring of 1948, in the back bedroom at Mill Lane.

At five I was sent to the convent school, which I hated from the first day.

Tom and I were married on the wettest Saturday that anyone could remember.

We had forty-one years, and I would not give back one of them.
