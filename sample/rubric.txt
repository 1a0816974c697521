# A question is:   NAME (MAXIMUM) PROMPT
# A deduction is:  -COST FAULT | COMMENT FOR THE STUDENT

Q1 (4) Why does ice float on water?
-2 No density | Say that ice is less dense than liquid water.
-1 No structure | Explain that freezing holds the molecules farther apart, in an open lattice.
-1 Says "lighter" | An iceberg outweighs a glass of water. Compare equal volumes.

Q2 (3) A cyclist rides 600 m in 2 minutes. Find her average speed in m/s, and show your working.
-1 Units | Convert minutes to seconds, and give the unit with your answer.
-1 No working | Show the division, so that a slip can still earn credit.
-2 Wrong formula | Speed is distance divided by time.

Q3 (3) Why does a metal spoon feel colder than a wooden one in the same room?
-2 No conduction | Metal conducts heat away from your hand faster than wood does.
-1 Cold flows | Cold isn't a thing that moves. Heat flows out of your hand.
-1 Different temperatures | Both spoons are at room temperature.
