market
garissa
garsen
hola
