Conditioning shampoo

[0004] The aqueous shampoo composition leaves hair easy to comb.

[0009] It has about 12% to about 18% sodium laureth sulfate, and no more than 3 wt% of
cocamidopropyl betaine.

[0015] A cationic guar polymer, at 0.05 to 0.3 wt%, deposits silicone on the hair.

[0019] The pH is from 5 to 6, preferably 5.8.

[0026] Antidandruff agents such as zinc pyrithione were left out, as they settle on standing.
