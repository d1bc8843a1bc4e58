Who Won the Race? (puzzle 2, easy)

Colour of shirt: red, sky blue, green
Athletes: Ann Lee, Bob Roy, Cy Ng

There were no ties, and each entry in the grid belongs to exactly one runner.
“Immediately ahead” means that nobody finished in between.
“Somewhere ahead” means any number of places ahead, perhaps only one.
“Next to each other” means one place apart, in either order.

CLUES
1. Cy and the runner whose colour of shirt was sky blue finished next to each other.
2. The runner whose colour of shirt was sky blue finished somewhere ahead of Ann.
3. The runner whose colour of shirt was green finished immediately ahead of Bob.

RESULT
Place  Colour of shirt  Athletes
1st    green            Cy Ng
2nd    sky blue         Bob Roy
3rd    red              Ann Lee

KEY
A tick also crosses out the rest of its row and column in that block of the grid.
1. The runner whose colour of shirt was sky blue finished somewhere ahead of Ann (clue 2). So the runner whose colour of shirt was sky blue didn't finish 3rd.
2. The runner whose colour of shirt was sky blue finished somewhere ahead of Ann (clue 2). So Ann didn't finish 1st.
3. The runner whose colour of shirt was green finished immediately ahead of Bob (clue 3). So the runner whose colour of shirt was green didn't finish 3rd.
4. The runner whose colour of shirt was green finished immediately ahead of Bob (clue 3). So Bob didn't finish 1st.
5. Whoever finished 3rd wasn't the runner whose colour of shirt was sky blue or green (steps 1 and 3). So the runner whose colour of shirt was red finished 3rd.
6. Whoever finished 1st wasn't Ann or Bob (steps 2 and 4). So Cy finished 1st.
7. Cy and the runner whose colour of shirt was sky blue finished next to each other (clue 1). Cy finished 1st (step 6). So the runner whose colour of shirt was sky blue finished 2nd.
8. Whoever finished 1st wasn't the runner whose colour of shirt was red or sky blue (steps 5 and 7). So the runner whose colour of shirt was green finished 1st.
9. The runner whose colour of shirt was sky blue finished somewhere ahead of Ann (clue 2). The runner whose colour of shirt was sky blue finished 2nd (step 7). So Ann finished 3rd.
10. Whoever finished 2nd wasn't Ann or Cy (steps 6 and 9). So Bob finished 2nd.
