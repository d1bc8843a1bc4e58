Who Won the Race? (puzzle 1, easy)

Runners: Ann, Bob
Places (of birth): Ely, York
Time (h:mm) of start: 9:00, 9:05

There were no ties, and each entry in the grid belongs to exactly one runner.
“Immediately ahead” means that nobody finished in between.
“Somewhere ahead” means any number of places ahead, perhaps only one.
“Next to each other” means one place apart, in either order.

CLUES
1. The runner whose places (of birth) was Ely didn't finish 2nd.
2. Bob wasn't the runner whose time (h:mm) of start was 9:00.
3. Bob wasn't the runner whose places (of birth) was Ely.

RESULT
Place  Runners  Places (of birth)  Time (h:mm) of start
1st    Ann      Ely                9:00
2nd    Bob      York               9:05

KEY
A tick also crosses out the rest of its row and column in that block of the grid.
1. Clue 1 says that the runner whose places (of birth) was Ely didn't finish 2nd.
2. The runner whose places (of birth) was Ely didn't finish 2nd (step 1). So the runner whose places (of birth) was York finished 2nd.
3. The runner whose places (of birth) was Ely didn't finish 2nd (step 2). So the runner whose places (of birth) was Ely finished 1st.
4. Bob wasn't the runner whose places (of birth) was Ely (clue 3). The runner whose places (of birth) was Ely finished 1st (step 3). So Bob finished 2nd.
5. Bob didn't finish 1st (step 4). So Ann finished 1st.
6. Bob wasn't the runner whose time (h:mm) of start was 9:00 (clue 2). Bob finished 2nd (step 4). So the runner whose time (h:mm) of start was 9:00 finished 1st.
7. The runner whose time (h:mm) of start was 9:00 didn't finish 2nd (step 6). So the runner whose time (h:mm) of start was 9:05 finished 2nd.
