Who Won the Race? (puzzle 1, easy)

Running clubs: Ripon Runners, York Harriers, New Marske
Runners: Ann Lee, Bob Roy, Cy Ng

There were no ties, and each entry in the grid belongs to exactly one runner.
“Immediately ahead” means that nobody finished in between.
“Somewhere ahead” means any number of places ahead, perhaps only one.
“Next to each other” means one place apart, in either order.

CLUES
1. Cy didn't finish 1st.
2. Bob wasn't the runner whose running club was New Marske.
3. The runner whose running club was Ripon Runners finished somewhere ahead of the runner whose running club was York Harriers.
4. Cy didn't finish 3rd.
5. The runner whose running club was York Harriers didn't finish 3rd.

RESULT
Place  Running clubs  Runners
1st    Ripon Runners  Bob Roy
2nd    York Harriers  Cy Ng
3rd    New Marske     Ann Lee

KEY
A tick also crosses out the rest of its row and column in that block of the grid.
1. Clue 1 says that Cy didn't finish 1st.
2. Clue 2 says that Bob wasn't the runner whose running club was New Marske.
3. Clue 4 says that Cy didn't finish 3rd.
4. Clue 5 says that the runner whose running club was York Harriers didn't finish 3rd.
5. Cy didn't finish 1st or 3rd (steps 1 and 3). So Cy finished 2nd.
6. The runner whose running club was Ripon Runners finished somewhere ahead of the runner whose running club was York Harriers (clue 3). The runner whose running club was York Harriers didn't finish 3rd (step 4). So the runner whose running club was Ripon Runners finished 1st.
7. Whoever finished 3rd wasn't the runner whose running club was Ripon Runners or York Harriers (steps 4 and 6). So the runner whose running club was New Marske finished 3rd.
8. The runner whose running club was York Harriers didn't finish 1st or 3rd (steps 6 and 7). So the runner whose running club was York Harriers finished 2nd.
9. The runner whose running club was New Marske finished 3rd (step 7). Bob wasn't the runner whose running club was New Marske (step 2). So Bob didn't finish 3rd.
10. Whoever finished 3rd wasn't Bob or Cy (steps 5 and 9). So Ann finished 3rd.
11. Bob didn't finish 2nd or 3rd (steps 5 and 10). So Bob finished 1st.
