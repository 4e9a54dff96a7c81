dip = left
