// The house is to the north, and the oak in the southwest reaches over the lawn.
spot: Garden

70 |                                                                        |
   |                                           %%%%%%%                      |
60 |                                       %%%%%%%%%%%%%%                   |
   |                                   %%%%%%%%%%%%%%%%%%%%                 |
50 |                                 %%%%%%%%%%%%%%%%%%%%%%%                |
   |####\                              %%%%%%%%%%%%%%%%%%%%%            /###|
40 |######\                                 %%%%%%%%%%%%%%%           /#####|
   |########\                                   %%%%%%%%%           /#######|
30 |#########                                      ||               ########|
   |#########                                      ||               ########|
20 |#########                                      ||               ########|
   |#########           /####\                     ||               ########|
10 |#########          ########                    ||               ########|
   |#########          ########                    ||               ########|
 0 |########################################################################|
   +------------------------------------------------------------------------+
    N        NE       E        SE       S        SW       W        NW       N
