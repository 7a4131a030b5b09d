[1st half, 0:00] 1st half kicks off. Namatakula 0, Votua 0.
[1st half, 1:12] Try by Waisea Koroi (Namatakula). Namatakula take the lead. Namatakula 5, Votua 0.
[1st half, 1:40] Conversion by Semi Waqa (Namatakula). Namatakula 7, Votua 0.
[1st half, 3:09] Try by Nemani Tabua (Votua). Namatakula 7, Votua 5.
[1st half, 3:35] Missed conversion by Timoci Baleiwai (Votua). Namatakula 7, Votua 5.
[1st half, 6:10] Yellow card for Jone Vakalolo (Namatakula). Off for 2:00 of playing time. Namatakula 7, Votua 5.
[1st half, 6:15] The clock is stopped. Namatakula 7, Votua 5.
[1st half, 6:15] Play resumes. Namatakula 7, Votua 5.
[Half-time] 1st half is over. Namatakula 7, Votua 5.
[2nd half, 0:00] 2nd half kicks off. Namatakula 7, Votua 5.
[2nd half, 0:30] Try by Kitione Levaci (Votua). Votua take the lead. Namatakula 7, Votua 10.
[2nd half, 0:55] Conversion by Timoci Baleiwai (Votua). Namatakula 7, Votua 12.
[2nd half, 1:00] Jone Vakalolo (Namatakula) is back from the sin bin. Namatakula 7, Votua 12.
[2nd half, 1:10] CORRECTION: please disregard "Try by Kitione Levaci (Votua)" (2nd half, 0:30) and "Conversion by Timoci Baleiwai (Votua)" (2nd half, 0:55). Namatakula lead. Namatakula 7, Votua 5.
[2nd half, 3:40] Try by Josefa Delana (Votua). Votua take the lead. Namatakula 7, Votua 10.
[2nd half, 4:05] Missed conversion by Timoci Baleiwai (Votua). Namatakula 7, Votua 10.
[2nd half, 7:08] Penalty try for Namatakula. Namatakula take the lead. Namatakula 14, Votua 10.
[Full time] The match is over. Namatakula win. Namatakula 14, Votua 10.
