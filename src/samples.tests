// Pieces of a memoir, for the tests.

pub const born = "I was born in the spring of 1948, in the back bedroom at Mill Lane. "
pub const school = "At five I was sent to the convent school, which I hated from the first bell. "
pub const wedding = "Tom and I were married on the wettest Saturday that anyone could remember. "

pub const shop = "My father's shop smelled of paraffin and soft soap. He weighed out nails by the handful and was never an ounce wrong. "
pub const till = "The till had a brass bell that I was allowed to ring on Fridays, if I had been good and my hands were clean. "
