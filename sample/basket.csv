item,quantity,unit
maize,50,kg
beans,10,kg
oil,4,litre
