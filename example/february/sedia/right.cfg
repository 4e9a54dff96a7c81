driver = right
