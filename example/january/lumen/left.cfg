dip = right
