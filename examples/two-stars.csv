name,ra,dec
Sirius,06:45:08.9,-16:42:58
Pleiades,03:47:24,+24:07:00
