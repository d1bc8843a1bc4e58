Who Won the Race? (puzzle 0, easy)

Runners: Ann, Bob, Cara
Shirt colors: red, blue, green

There were no ties, and each entry in the grid belongs to exactly one runner.
“Immediately ahead” means that nobody finished in between.
“Somewhere ahead” means any number of places ahead, perhaps only one.
“Next to each other” means one place apart, in either order.

CLUES
1. The runner in green finished somewhere ahead of the runner in blue.
2. Ann finished immediately ahead of the runner in red.
3. The runner in green finished immediately ahead of Cara.

RESULT
Place  Runners  Shirt colors
1st    Ann      green
2nd    Cara     red
3rd    Bob      blue

KEY
A tick also crosses out the rest of its row and column in that block of the grid.
1. The runner in green finished somewhere ahead of the runner in blue (clue 1). So the runner in blue didn't finish 1st.
2. Ann finished immediately ahead of the runner in red (clue 2). So Ann didn't finish 3rd.
3. Ann finished immediately ahead of the runner in red (clue 2). So the runner in red didn't finish 1st.
4. Whoever finished 1st wasn't in red or blue (steps 1 and 3). So the runner in green finished 1st.
5. The runner in green finished immediately ahead of Cara (clue 3). The runner in green finished 1st (step 4). So Cara finished 2nd.
6. Whoever finished 3rd wasn't Ann or Cara (steps 2 and 5). So Bob finished 3rd.
7. Ann didn't finish 2nd or 3rd (steps 5 and 6). So Ann finished 1st.
8. Ann finished immediately ahead of the runner in red (clue 2). Ann finished 1st (step 7). So the runner in red finished 2nd.
9. Whoever finished 3rd wasn't in red or green (steps 4 and 8). So the runner in blue finished 3rd.
