option,value
market,MX
