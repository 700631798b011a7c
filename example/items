*ITEM DESCRIPTIONS
# Volatus varius <Smith, 1902>/
1,(4-)5-7.5 2,1-3 3,1-3 4,1/2<rarely, 1/10 of males <see #4>> 6,2 7,10-11
8<Hedges, and under bark>

# Repens niger <Jones>/
1,3 2,4 3,1 4,3 7,11
