Who Won the Race? (puzzle 1, easy)

Runners: D'Arcy Lee, D’Arcy Roy, Anne-Marie Lee, Anne‐Marie Roy, Cy Ng

There were no ties, and each entry in the grid belongs to exactly one runner.
“Immediately ahead” means that nobody finished in between.
“Somewhere ahead” means any number of places ahead, perhaps only one.
“Next to each other” means one place apart, in either order.

CLUES
1. D’Arcy Roy didn't finish 5th.
2. Anne‐Marie Roy finished immediately ahead of Cy.
3. Cy finished 4th.
4. Anne-Marie Lee and Anne‐Marie Roy finished next to each other.

RESULT
Place  Runners
1st    D’Arcy Roy
2nd    Anne-Marie Lee
3rd    Anne‐Marie Roy
4th    Cy Ng
5th    D'Arcy Lee

KEY
A tick also crosses out the rest of its row and column in that block of the grid.
1. Clue 1 says that D’Arcy Roy didn't finish 5th.
2. Clue 3 says that Cy finished 4th.
3. Anne‐Marie Roy finished immediately ahead of Cy (clue 2). Cy finished 4th (step 2). So Anne‐Marie Roy finished 3rd.
4. Anne-Marie Lee and Anne‐Marie Roy finished next to each other (clue 4). Anne‐Marie Roy finished 3rd (step 3). Anne-Marie Lee didn't finish 4th (step 2). So Anne-Marie Lee finished 2nd.
5. Whoever finished 5th wasn't D’Arcy Roy, Anne-Marie Lee, Anne‐Marie Roy or Cy (steps 1, 2, 3 and 4). So D'Arcy Lee finished 5th.
6. D’Arcy Roy didn't finish 2nd, 3rd, 4th or 5th (steps 2, 3, 4 and 5). So D’Arcy Roy finished 1st.
