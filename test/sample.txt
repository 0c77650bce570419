ATC: Speedbird four one two, contact London one two one decimal seven two five
PILOT: two seven five, Speedbird four one two
ATC: negative, one two one decimal seven two five
PILOT: seven two five, Speedbird four one two

TOWER: Delta niner, heading two seven five, contact departure one tree two point zero one
DAL9: heading two seven five, over to tree two point zero one, Delta niner

PILOT: seven two five
