# A reservoir feeds a ring of four streets, and one dead end.
#
#   Reservoir --P1-- A --P2-- B --P3-- C --P6-- E
#                    |                 |
#                    +---P5--- D --P4--+
source Reservoir
junction A B C D E

pipe P1 Reservoir A
pipe P2 A B in High Street
pipe P3 B C in Mill Road
pipe P4 C D in Church Lane
pipe P5 D A in Station Road
pipe P6 C E in Orchard Close

valve V1 on P2 at A
valve V2 on P3 at B
valve V3 on P3 at C
valve V4 on P4 at C
valve V5 on P5 at D
valve V6 on P5 at A
valve V7 on P6 at C
