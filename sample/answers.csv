student,Q1,Q2,Q3
Amara Okafor,"Hydrogen bonds hold the molecules in an open lattice when water freezes, so ice is less dense than the liquid.","2 min = 120 s, and 600 / 120 = 5 m/s","Both are at room temperature, but metal conducts heat out of your hand faster."
Ben Hartley,Ice is lighter than water.,600 / 2 = 300 m/s,The metal is colder than the wood.
Chloé Martin,Because it is less dense.,5 m/s,Metal is a better conductor so it takes your heat away quickly.
Dev Patel,There are air bubbles trapped inside it.,600 / 120 = 5,The cold travels through metal into your hand more easily.
Elif Demir,"Water expands as it freezes because the molecules spread into rings. The same mass takes more room, so its density is lower.",speed = distance / time = 600 m / 120 s = 5 m/s,Wood is an insulator and metal is a conductor. Your hand loses heat faster to the spoon that conducts.
Finn O'Brien,,600 x 2 = 1200 m/s,It is shiny so it reflects the heat.
Grace Liu,The molecules are further apart in ice so it is lighter.,"600 m in 120 s, so 600 / 120 = 5 m/s",Metal conducts the cold.
Hugo Álvarez,"Its density is about 0.92 g/cm³, and water's is 1.",300,"They are the same temperature, it only feels different."
Isla Grant,Cold things rise to the top.,120 / 600 = 0.2 m/s,
Jamal Wright,Ice has a crystal structure with gaps in it which makes it less dense than water.,600 / 120 = 5,Heat moves from your skin into the metal faster than into the wood.
Kaito Mori,It is less dense because the particles are locked further apart.,600 / 2 = 300 m per minute = 5 m/s,Metal loses heat to the room so it ends up colder.
Lena Novak,Solids float on their own liquids.,5,Metals have free electrons which carry heat away from your fingers.
