# LEFT TOP WIDTH HEIGHT NAME
443 110 156 25 A L D E R
272 200 497 63 Κρέμα ημέρας
342 291 357 31 με άγριο τριαντάφυλλο
477 370 88 20 200 ml
