// Open overhead, but the sports hall fills the south, and the lamps are on all night.
spot: Car park
glare: 12

40 |                                                                        |
   |                                                                        |
30 |                                                                        |
   |                             ===============                            |
20 |                 *           ###############            *               |
   |                 |           ###############            |               |
10 |  %%%            |           ###############            |            %%%|
   |%%%%%%%          |           ###############            |          %%%%%|
 0 |%%%%%%%%         |           ###############  %%%%%%    |         %%%%%%|
   +------------------------------------------------------------------------+
    N        NE       E        SE       S        SW       W        NW       N
