Who Won the Race? (puzzle 1, easy)

Shirts: sky blue, dark red
Hometowns: New York, St Ives

There were no ties, and each entry in the grid belongs to exactly one runner.
“Immediately ahead” means that nobody finished in between.
“Somewhere ahead” means any number of places ahead, perhaps only one.
“Next to each other” means one place apart, in either order.

CLUES
1. The runner from St Ives didn't finish 1st.
2. The runner in sky blue finished somewhere ahead of the runner in dark red.

RESULT
Place  Shirts    Hometowns
1st    sky blue  New York
2nd    dark red  St Ives

KEY
A tick also crosses out the rest of its row and column in that block of the grid.
1. Clue 1 says that the runner from St Ives didn't finish 1st.
2. The runner from St Ives didn't finish 1st (step 1). So the runner from New York finished 1st.
3. The runner from New York didn't finish 2nd (step 2). So the runner from St Ives finished 2nd.
4. The runner in sky blue finished somewhere ahead of the runner in dark red (clue 2). So the runner in sky blue finished 1st.
5. The runner in sky blue didn't finish 2nd (step 4). So the runner in dark red finished 2nd.
