# Hill Road feeds Park Road and Elm Close. The pipes L1 to L4 are links that are normally shut.
source R
junction A B C D E F N
pipe P1 R A
pipe P2 A B in Hill Road
pipe P3 B C in Park Road
pipe P4 C D in Park Road
pipe P5 R N in North Road
pipe P6 N B in Well Lane
pipe P7 B E in Elm Close
pipe P8 A E in Fir Walk
pipe P9 B F
pipe L1 N C
pipe L2 A D
pipe L3 A E
pipe L4 A F
valve V2 on P2 at A
valve V3 on P3 at B
valve V4 on P6 at N
valve V5 on P5 at R
valve V6 on P6 at B
valve V7 on P7 at B
valve V8 on P8 at E
valve V9 on P9 at B
valve B1 on L1 at N normally shut
valve B2 on L1 at C normally shut
valve B3 on L2 at D normally shut
valve B4 on L3 at E normally shut
valve B5 on L4 at A normally shut
valve B6 on L4 at F normally shut
