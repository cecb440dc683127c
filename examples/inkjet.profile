# An example. Measure your own printer before you rely on these numbers.

#     name    limit
paper plain   200%
paper matte   240%
paper glossy  300%

# Light colors keep their mixed gray, since black dots would look grainy there.
#     gray  the most to trade for black
trade 0     0
trade 60    0
trade 160   60
trade 255   150
