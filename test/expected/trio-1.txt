Who Won the Race? (puzzle 1, easy)

Runners: Ann, Bob, Cara
Shirts: red, blue, green

There were no ties, and each entry in the grid belongs to exactly one runner.
“Immediately ahead” means that nobody finished in between.
“Somewhere ahead” means any number of places ahead, perhaps only one.
“Next to each other” means one place apart, in either order.

CLUES
1. The runner in green didn't finish 1st.
2. Cara wasn't in blue.
3. Ann finished somewhere ahead of Bob.
4. The runner in green didn't finish 3rd.
5. Bob didn't finish 3rd.

RESULT
Place  Runners  Shirts
1st    Ann      blue
2nd    Bob      green
3rd    Cara     red

KEY
A tick also crosses out the rest of its row and column in that block of the grid.
1. Clue 1 says that the runner in green didn't finish 1st.
2. Clue 2 says that Cara wasn't in blue.
3. Clue 4 says that the runner in green didn't finish 3rd.
4. Clue 5 says that Bob didn't finish 3rd.
5. The runner in green didn't finish 1st or 3rd (steps 1 and 3). So the runner in green finished 2nd.
6. Ann finished somewhere ahead of Bob (clue 3). Bob didn't finish 3rd (step 4). So Ann finished 1st.
7. Whoever finished 3rd wasn't Ann or Bob (steps 4 and 6). So Cara finished 3rd.
8. Bob didn't finish 1st or 3rd (steps 6 and 7). So Bob finished 2nd.
9. Cara finished 3rd (step 7). Cara wasn't in blue (step 2). So the runner in blue didn't finish 3rd.
10. Whoever finished 3rd wasn't in blue or green (steps 5 and 9). So the runner in red finished 3rd.
11. The runner in blue didn't finish 2nd or 3rd (steps 5 and 10). So the runner in blue finished 1st.
