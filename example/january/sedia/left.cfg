driver = left
