ATC: Speedbird four one two, contact London one two one decimal seven two five
PILOT: two seven five, Speedbird four one two
ATC: negative, one two one decimal seven two five
PILOT: seven two five, Speedbird four one two

ATC: Delta niner, contact departure one two four point three
PILOT: one two four point seven, Delta niner

TOWER: United eight, contact ground point niner
PILOT: good day, United eight
