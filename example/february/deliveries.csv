delivery,supplier,slot,file,condition,replaces
engine-1,Motorix,engine,motorix/engine-1.hex,always,
lights-left,Lumen,lights,lumen/left.cfg,drive = left,
lights-right,Lumen,lights,lumen/right.cfg,drive = right,
lights-japan,Hikari,lights,hikari/japan.cfg,market = JP,lights-right
seats-left,Sedia,seats,sedia/left.cfg,"drive = left and heated_seats except market in (US, CA)",
seats-right,Sedia,seats,sedia/right.cfg,drive = right and heated_seats,
seats-america,Sedia,seats,sedia/america.cfg,"heated_seats and market in (US, CA, MX)",
engine-2,Motorix,engine,motorix/engine-2.hex,market = DE,engine-1
