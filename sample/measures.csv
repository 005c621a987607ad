item,measure,market,size
maize,sack,,90
maize,sack,hola,50
maize,tin,,2
beans,tin,,2
oil,bottle,,0.5
oil,jerrycan,,20
