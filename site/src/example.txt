Good evening. Every morning we ask 1,250 teenagers to learn algebra while their bodies think it is still night. This House would start the school day at 10am.

I have four points. First, teenagers need more sleep. Second, grades will rise. Third, the roads will be safer. Finally, the change will save money.

Sleep

At puberty the body clock shifts by about two hours. That is biology, and no bedtime can repeal it. In our survey of 14 March 2025, 67% of pupils had slept for less than seven hours. I was one of them, as anyone who sits near me in double chemistry will be only too happy to confirm.

Rebuttal

My opponents say that we would simply stay up later. They say it with great confidence, and I admire that, because they have not offered a single piece of evidence. When our sixth form tried a late start, bedtimes did not move at all.

Better grades

A tired brain does not keep what it is taught. Between 2019 and 2024, our first-period classes scored 8.5% lower than the same classes after break. They had the same teachers, the same books and the same draughty rooms. We spent £37,500 on catch-up lessons to mend the damage. The only thing we never tried was waiting until the pupils were awake.

Road safety

In December, an 8:15 start means walking to school in the dark, at the height of the rush hour. At ten, the sun is up and the traffic has gone. Let them sleep, and let them arrive safely. I beg to propose.
