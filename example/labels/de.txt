# LEFT TOP WIDTH HEIGHT NAME
443 110 156 25 A L D E R
177 203 688 61 Feuchtigkeitscreme
358 292 325 30 mit wilder Hagebutte
477 370 88 20 200 ml
