configuration,market,drive,heated_seats,slots
de-base,DE,left,no,engine lights
de-comfort,DE,left,yes,engine lights seats
us-base,US,left,no,engine lights
us-comfort,US,left,yes,engine lights seats
ca-comfort,CA,left,yes,engine lights seats
uk-comfort,UK,right,yes,engine lights seats
jp-base,JP,right,no,engine lights
jp-comfort,JP,right,yes,engine lights seats
uk-base,UK,right,no,engine lights
