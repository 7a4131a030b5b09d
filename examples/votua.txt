team V Votua
1 Josefa Delana
2 Ilaitia Cakau
3 Nemani Tabua
4 Aminiasi Vosa
5 Kitione Levaci
6 Rusiate Moce
7 Epeli Sauturaga
8 Manasa Qoro
9 Timoci Baleiwai
10 Alipate Drau
