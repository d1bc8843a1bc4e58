Who Won the Race? (puzzle 13, hard)

Runners: Ann, Bob, Cara, Dev
Shirt colors: red, blue, green, gold

There were no ties, and each entry in the grid belongs to exactly one runner.
“Immediately ahead” means that nobody finished in between.
“Somewhere ahead” means any number of places ahead, perhaps only one.
“Next to each other” means one place apart, in either order.

CLUES
1. The runner in red and Bob finished next to each other.
2. The runner in red finished immediately ahead of Ann.
3. The runner in gold finished somewhere ahead of Bob.
4. Bob finished immediately ahead of Cara.
5. The runner in green finished somewhere ahead of the runner in blue.

RESULT
Place  Runners  Shirt colors
1st    Dev      gold
2nd    Bob      green
3rd    Cara     red
4th    Ann      blue

KEY
A tick also crosses out the rest of its row and column in that block of the grid.
1. The runner in red and Bob finished next to each other (clue 1). So Bob wasn't in red.
2. The runner in red finished immediately ahead of Ann (clue 2). So Ann wasn't in red.
3. The runner in gold finished somewhere ahead of Bob (clue 3). So Bob wasn't in gold.
4. The runner in red finished immediately ahead of Ann (clue 2). So the runner in red didn't finish 4th.
5. The runner in red finished immediately ahead of Ann (clue 2). So Ann didn't finish 1st.
6. The runner in gold finished somewhere ahead of Bob (clue 3). So the runner in gold didn't finish 4th.
7. The runner in gold finished somewhere ahead of Bob (clue 3). So Bob didn't finish 1st.
8. Bob finished immediately ahead of Cara (clue 4). So Bob didn't finish 4th.
9. Bob finished immediately ahead of Cara (clue 4). Bob didn't finish 1st (step 7). So Cara didn't finish 1st or 2nd.
10. Whoever finished 1st wasn't Ann, Bob or Cara (steps 5, 7 and 9). So Dev finished 1st.
11. The runner in green finished somewhere ahead of the runner in blue (clue 5). So the runner in green didn't finish 4th.
12. Whoever finished 4th wasn't in red, green or gold (steps 4, 6 and 11). So the runner in blue finished 4th.
13. The runner in gold finished somewhere ahead of Bob (clue 3). Bob didn't finish 4th (step 8). So the runner in gold didn't finish 3rd.
14. The runner in blue finished 4th (step 12). Bob didn't finish 4th (step 8). So Bob wasn't in blue.
15. Bob wasn't in red, blue or gold (steps 1, 3 and 14). So Bob was in green.
16. Dev finished 1st (step 10). Dev wasn't in green (step 15). So the runner in green didn't finish 1st.
17. Ann wasn't in red or green (steps 2 and 15). Whoever finished 3rd wasn't in blue or gold (steps 12 and 13). So Ann didn't finish 3rd.
18. The runner in red wasn't Ann or Bob (steps 2 and 15). Whoever finished 2nd wasn't Cara or Dev (steps 9 and 10). So the runner in red didn't finish 2nd.
19. The runner in red and Bob finished next to each other (clue 1). The runner in red didn't finish 2nd or 4th (steps 12 and 18). Bob didn't finish 4th (step 8). So Bob finished 2nd.
20. Whoever finished 3rd wasn't Ann, Bob or Dev (steps 10, 17 and 19). So Cara finished 3rd.
21. Whoever finished 4th wasn't Bob, Cara or Dev (steps 10, 19 and 20). So Ann finished 4th.
22. The runner in red finished immediately ahead of Ann (clue 2). Ann finished 4th (step 21). So the runner in red finished 3rd.
23. Whoever finished 1st wasn't in red, blue or green (steps 12, 16 and 22). So the runner in gold finished 1st.
24. Whoever finished 2nd wasn't in red, blue or gold (steps 12, 22 and 23). So the runner in green finished 2nd.
