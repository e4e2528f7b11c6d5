language,vowel,f1,f2
en,i,310,2600
en,ɪ,450,2150
en,e,480,2350
en,ɛ,640,1950
en,æ,830,1800
en,ɑ,830,1280
en,ɔ,680,1050
en,o,520,980
en,ʊ,480,1180
en,u,350,1400
en,ʌ,700,1380
en,ɝ,500,1550
es,i,350,2520
es,e,500,2250
es,a,800,1550
es,o,520,1020
es,u,370,880
