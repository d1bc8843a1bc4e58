Who Won the Race? (puzzle 27, easy)

Runners: Dr. Patel, Dr Fox, Ann Lee

There were no ties, and each entry in the grid belongs to exactly one runner.
“Immediately ahead” means that nobody finished in between.
“Somewhere ahead” means any number of places ahead, perhaps only one.
“Next to each other” means one place apart, in either order.

CLUES
1. Ann finished immediately ahead of Dr Fox.
2. Dr. Patel didn't finish 1st.

RESULT
Place  Runners
1st    Ann Lee
2nd    Dr Fox
3rd    Dr. Patel

KEY
A tick also crosses out the rest of its row and column in that block of the grid.
1. Clue 2 says that Dr. Patel didn't finish 1st.
2. Ann finished immediately ahead of Dr Fox (clue 1). So Dr Fox didn't finish 1st.
3. Whoever finished 1st wasn't Dr. Patel or Dr Fox (steps 1 and 2). So Ann finished 1st.
4. Ann finished immediately ahead of Dr Fox (clue 1). Ann finished 1st (step 3). So Dr Fox finished 2nd.
5. Whoever finished 3rd wasn't Dr Fox or Ann (steps 3 and 4). So Dr. Patel finished 3rd.
