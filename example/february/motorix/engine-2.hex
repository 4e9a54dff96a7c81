:0100000002FD
