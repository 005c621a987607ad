# Market Price Watch

A TCP server that collects field reports of market prices. It keeps each vendor's latest quote for
an item in each week.

    REPORT market vendor item price currency measure [date]
