Who Won the Race? (puzzle 16, medium)

Runners: Ann, Bob, Cara, Dev
Shirt colors: red, blue, green, gold

There were no ties, and each entry in the grid belongs to exactly one runner.
“Immediately ahead” means that nobody finished in between.
“Somewhere ahead” means any number of places ahead, perhaps only one.
“Next to each other” means one place apart, in either order.

CLUES
1. Ann and the runner in blue finished next to each other.
2. Cara finished somewhere ahead of the runner in green.
3. Ann didn't finish 2nd.
4. The runner in red didn't finish 2nd.
5. Cara finished immediately ahead of Bob.
6. Ann and the runner in red finished next to each other.

RESULT
Place  Runners  Shirt colors
1st    Cara     gold
2nd    Bob      blue
3rd    Ann      green
4th    Dev      red

KEY
A tick also crosses out the rest of its row and column in that block of the grid.
1. Ann and the runner in blue finished next to each other (clue 1). So Ann wasn't in blue.
2. Clue 3 says that Ann didn't finish 2nd.
3. Clue 4 says that the runner in red didn't finish 2nd.
4. Ann and the runner in red finished next to each other (clue 6). So Ann wasn't in red.
5. Ann and the runner in blue finished next to each other (clue 1). Ann didn't finish 2nd (step 2). So the runner in blue didn't finish 1st.
6. Cara finished somewhere ahead of the runner in green (clue 2). So the runner in green didn't finish 1st.
7. Ann and the runner in red finished next to each other (clue 6). The runner in red didn't finish 2nd (step 3). So Ann didn't finish 1st.
8. Ann and the runner in red finished next to each other (clue 6). Ann didn't finish 2nd (step 2). So the runner in red didn't finish 1st.
9. Whoever finished 1st wasn't in red, blue or green (steps 5, 6 and 8). So the runner in gold finished 1st.
10. The runner in gold finished 1st (step 9). Ann didn't finish 1st (step 7). So Ann wasn't in gold.
11. Ann wasn't in red, blue or gold (steps 1, 4 and 10). So Ann was in green.
12. Ann was in green (step 11). Ann didn't finish 2nd (step 2). So the runner in green didn't finish 2nd.
13. Whoever finished 2nd wasn't in red, green or gold (steps 3, 9 and 12). So the runner in blue finished 2nd.
14. Ann and the runner in blue finished next to each other (clue 1). Ann didn't finish 1st (step 7). The runner in blue finished 2nd (step 13). So Ann finished 3rd.
15. Cara finished immediately ahead of Bob (clue 5). Bob didn't finish 3rd (step 14). Cara didn't finish 3rd (step 14). So Cara finished 1st.
16. Cara finished immediately ahead of Bob (clue 5). Cara finished 1st (step 15). So Bob finished 2nd.
17. Whoever finished 4th wasn't Ann, Bob or Cara (steps 14, 15 and 16). So Dev finished 4th.
18. Ann and the runner in red finished next to each other (clue 6). Ann finished 3rd (step 14). The runner in red didn't finish 2nd (step 13). So the runner in red finished 4th.
19. Whoever finished 3rd wasn't in red, blue or gold (steps 9, 13 and 18). So the runner in green finished 3rd.
