Who Won the Race? (puzzle 1, easy)

Runners: Ann, Bob, Cy
Hobbies: chess, golf, darts
Ties: plain, spotted, striped
Cities: Ely, Leeds, York

There were no ties, and each entry in the grid belongs to exactly one runner.
“Immediately ahead” means that nobody finished in between.
“Somewhere ahead” means any number of places ahead, perhaps only one.
“Next to each other” means one place apart, in either order.

CLUES
1. The runner from York finished immediately ahead of Bob.
2. The runner whose hobby was darts wasn't the runner whose tie was striped.
3. Bob finished somewhere ahead of Cy.
4. The runner from Leeds wasn't the runner whose hobby was darts.
5. The runner whose tie was plain and the runner from York finished next to each other.
6. Ann wasn't the runner whose hobby was darts.
7. The runner whose tie was spotted finished somewhere ahead of the runner whose hobby was chess.

RESULT
Place  Runners  Hobbies  Ties     Cities
1st    Ann      golf     spotted  York
2nd    Bob      darts    plain    Ely
3rd    Cy       chess    striped  Leeds

KEY
A tick also crosses out the rest of its row and column in that block of the grid.
1. The runner from York finished immediately ahead of Bob (clue 1). So Bob didn't finish 1st.
2. Bob finished somewhere ahead of Cy (clue 3). Bob didn't finish 1st (step 1). So Bob finished 2nd.
3. Bob finished somewhere ahead of Cy (clue 3). Bob finished 2nd (step 2). So Cy finished 3rd.
4. Whoever finished 1st wasn't Bob or Cy (steps 2 and 3). So Ann finished 1st.
5. Ann wasn't the runner whose hobby was darts (clue 6). Ann finished 1st (step 4). So the runner whose hobby was darts didn't finish 1st.
6. The runner whose tie was spotted finished somewhere ahead of the runner whose hobby was chess (clue 7). So the runner whose tie was spotted didn't finish 3rd.
7. The runner whose tie was spotted finished somewhere ahead of the runner whose hobby was chess (clue 7). So the runner whose hobby was chess didn't finish 1st.
8. Whoever finished 1st wasn't the runner whose hobby was chess or darts (steps 5 and 7). So the runner whose hobby was golf finished 1st.
9. The runner from York finished immediately ahead of Bob (clue 1). Bob finished 2nd (step 2). So the runner from York finished 1st.
10. The runner whose tie was plain and the runner from York finished next to each other (clue 5). The runner from York finished 1st (step 9). So the runner whose tie was plain finished 2nd.
11. Whoever finished 3rd wasn't the runner whose tie was plain or spotted (steps 6 and 10). So the runner whose tie was striped finished 3rd.
12. The runner whose tie was spotted didn't finish 2nd or 3rd (steps 10 and 11). So the runner whose tie was spotted finished 1st.
13. The runner whose hobby was darts wasn't the runner whose tie was striped (clue 2). The runner whose hobby was darts didn't finish 1st (step 8). The runner whose tie was striped finished 3rd (step 11). So the runner whose hobby was darts finished 2nd.
14. Whoever finished 3rd wasn't the runner whose hobby was golf or darts (steps 8 and 13). So the runner whose hobby was chess finished 3rd.
15. The runner from Leeds wasn't the runner whose hobby was darts (clue 4). The runner from Leeds didn't finish 1st (step 9). The runner whose hobby was darts finished 2nd (step 13). So the runner from Leeds finished 3rd.
16. Whoever finished 2nd wasn't from Leeds or York (steps 9 and 15). So the runner from Ely finished 2nd.
