# LEFT TOP WIDTH HEIGHT NAME
443 110 156 25 A L D E R
333 204 376 60 Day Cream
389 292 264 30 with wild rosehip
477 370 88 20 200 ml
