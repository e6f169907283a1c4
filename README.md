# Cut lines

A ranked backlog that pours work into coming two-week periods, in a full-screen terminal program.
