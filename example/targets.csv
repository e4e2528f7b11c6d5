language,vowel,f1,f2
en,i,310,2600
en,ɪ,450,2150
en,ɛ,640,1950
en,æ,830,1800
en,ɑ,830,1280
en,u,350,1400
es,i,350,2520
es,e,500,2250
es,a,800,1550
es,o,520,1020
es,u,370,880
