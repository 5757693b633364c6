# An invented application, for trying the program. The documents are invented too.

Claim 1
- an aqueous shampoo composition
- 8 to 14 wt% sodium laureth sulfate
  also: SLES; sodium lauryl ether sulfate
- 1 to 3 wt% cocamidopropyl betaine
- 0.5 to 2 wt% zinc pyrithione

Claim 2 depends on 1
- a pH of 5.5 to 6.5

Claim 3 depends on 1
- the zinc pyrithione has a particle size of less than 5 µm

Claim 4 depends on 2 and 3
- 500 to 3000 ppm of a cationic guar polymer

Claim 5 depends on 4
- at least 0.1 wt% niacinamide
  also: nicotinamide; vitamin B3
