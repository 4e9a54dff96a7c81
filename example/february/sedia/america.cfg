driver = left
unit = fahrenheit
