Who Won the Race? (puzzle 1)

Runners: Ann, Bob, Cara
Shirts: red, blue, green

There were no ties, and each entry in the grid belongs to exactly one runner.
“Immediately ahead” means that nobody finished in between.
“Somewhere ahead” means any number of places ahead, perhaps only one.
“Next to each other” means one place apart, in either order.

CLUES
1. Ann finished immediately ahead of Bob.
2. The runner in green didn't finish 1st.
3. The runner in green finished somewhere ahead of the runner in red.
4. Cara wasn't in blue.

RESULT
Place  Runners  Shirts
1st    Ann      blue
2nd    Bob      green
3rd    Cara     red

KEY
A tick also crosses out the rest of its row and column in that block of the grid.
1. Clue 2 says that the runner in green didn't finish 1st.
2. Clue 4 says that Cara wasn't in blue.
3. Ann finished immediately ahead of Bob (clue 1). So Bob didn't finish 1st.
4. The runner in green finished somewhere ahead of the runner in red (clue 3). The runner in green didn't finish 1st (step 1). So the runner in green finished 2nd.
5. The runner in green finished somewhere ahead of the runner in red (clue 3). The runner in green finished 2nd (step 4). So the runner in red finished 3rd.
6. Whoever finished 1st wasn't in red or green (steps 4 and 5). So the runner in blue finished 1st.
7. The runner in blue finished 1st (step 6). Cara wasn't in blue (step 2). So Cara didn't finish 1st.
8. Whoever finished 1st wasn't Bob or Cara (steps 3 and 7). So Ann finished 1st.
9. Ann finished immediately ahead of Bob (clue 1). Ann finished 1st (step 8). So Bob finished 2nd.
10. Whoever finished 3rd wasn't Ann or Bob (steps 8 and 9). So Cara finished 3rd.
