Antidandruff cleanser

[0001] This invention concerns an aqueous shampoo for treating dandruff.

[0012] The main surfactant is sodium lauryl ether sulphate, at 5 to 20% by weight, preferably
10 to 12% by weight.

[0013] Cocamidopropyl betaine boosts the foam, and makes up 2 to 6 wt.% of the whole.

[0017] Zinc pyrithione is present at 1.0 wt%. It is milled to platelets with a particle size of
800 nm to 2.5 microns.

[0021] Citric acid brings the pH to between 6.5 and 8.

[0030] Example 1 has 11 wt% SLES, 2.5 wt% cocamidopropyl betaine, 1 wt% zinc pyrithione and water
to 100 wt%. Its pH is 7.2.
