team N Namatakula
1 Sakiusa Bati
2 Jone Vakalolo
3 Meli Ratulevu
4 Isikeli Tuiwai
5 Apisai Naivalu
6 Tevita Rokobaro
7 Waisea Koroi
8 Peni Lagilagi
9 Viliame Daunivalu
10 Semi Waqa
