:0100000001FE
