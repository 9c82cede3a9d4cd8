name,ra,dec
Sirius,06:45:08.9,-16:42:58
Betelgeuse,05:55:10.3,+07:24:25
Pleiades,03:47:24,+24:07:00
Polaris,02:31:49.1,+89:15:51
Vega,18:36:56.3,+38:47:01
Canopus,06:23:57.1,-52:41:44
