match,territory,from,to
K,United States,,
N,United States,,
W,United States,,
KH6,Hawaii,,
=KH6XX,United States,2020-01-01,
VE,Canada,,
VP2E,Anguilla,,
DL,Germany,,
F,France,,
G,England,,
JA,Japan,,
OK,Czechoslovakia,,1992-12-31
OK,Czechia,1993-01-01,
VK,Australia,,
ZL,New Zealand,,
