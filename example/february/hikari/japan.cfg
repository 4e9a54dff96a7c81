dip = left
daytime = off
