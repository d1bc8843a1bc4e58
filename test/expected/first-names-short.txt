Who Won the Race? (puzzle 4, medium)

Runners: Ann Lee, Bob Okafor, Cara Singh
Shirt colors: red, blue, green

There were no ties, and each entry in the grid belongs to exactly one runner.
“Immediately ahead” means that nobody finished in between.
“Somewhere ahead” means any number of places ahead, perhaps only one.
“Next to each other” means one place apart, in either order.

CLUES
1. The runner in green finished immediately ahead of Ann.
2. The runner in red finished somewhere ahead of Ann.
3. Bob wasn't in red.

RESULT
Place  Runners     Shirt colors
1st    Cara Singh  red
2nd    Bob Okafor  green
3rd    Ann Lee     blue

KEY
A tick also crosses out the rest of its row and column in that block of the grid.
1. The runner in green finished immediately ahead of Ann (clue 1). So Ann wasn't in green.
2. The runner in red finished somewhere ahead of Ann (clue 2). So Ann wasn't in red.
3. Clue 3 says that Bob wasn't in red.
4. Ann wasn't in red or green (steps 1 and 2). So Ann was in blue.
5. Bob wasn't in red or blue (steps 3 and 4). So Bob was in green.
6. Cara wasn't in blue or green (steps 4 and 5). So Cara was in red.
7. The runner in green finished immediately ahead of Ann (clue 1). So the runner in green didn't finish 3rd.
8. The runner in red finished somewhere ahead of Ann (clue 2). So the runner in red didn't finish 3rd.
9. Whoever finished 3rd wasn't in red or green (steps 7 and 8). So the runner in blue finished 3rd.
10. The runner in blue finished 3rd (step 9). Ann was in blue (step 4). So Ann finished 3rd.
11. The runner in green finished immediately ahead of Ann (clue 1). Ann finished 3rd (step 10). So the runner in green finished 2nd.
12. Whoever finished 1st wasn't in blue or green (steps 9 and 11). So the runner in red finished 1st.
13. The runner in red finished 1st (step 12). Cara was in red (step 6). So Cara finished 1st.
14. The runner in green finished 2nd (step 11). Bob was in green (step 5). So Bob finished 2nd.
