# introot
Exact roots, logarithms and perfect powers of integers of any size, as a Stet package.
