Who Won the Race? (puzzle 1, medium)

Runners: Ann B., Ann C., Bob Jr.
Clubs: Ripon A.C., Otley A.C., Westward Ho!
Distances: 1.5, 15, 150

There were no ties, and each entry in the grid belongs to exactly one runner.
“Immediately ahead” means that nobody finished in between.
“Somewhere ahead” means any number of places ahead, perhaps only one.
“Next to each other” means one place apart, in either order.

CLUES
1. The runner from Westward Ho! finished somewhere ahead of Bob Jr.
2. Ann C. finished somewhere ahead of the runner from Ripon A.C.
3. Ann C. wasn't from Otley A.C.
4. The runner who ran 15 miles was from Otley A.C.
5. The runner from Ripon A.C. didn't finish 2nd.
6. The runner who ran 150 miles and Ann C. finished next to each other.

RESULT
Place  Runners  Clubs         Distances
1st    Ann B.   Otley A.C.    15
2nd    Ann C.   Westward Ho!  1.5
3rd    Bob Jr.  Ripon A.C.    150

KEY
A tick also crosses out the rest of its row and column in that block of the grid.
1. Ann C. finished somewhere ahead of the runner from Ripon A.C. (clue 2). So Ann C. wasn't from Ripon A.C.
2. Clue 3 says that Ann C. wasn't from Otley A.C.
3. Clue 4 says that the runner who ran 15 miles was from Otley A.C.
4. Clue 5 says that the runner from Ripon A.C. didn't finish 2nd.
5. The runner who ran 150 miles and Ann C. finished next to each other (clue 6). So Ann C. wasn't the runner who ran 150 miles.
6. Ann C. wasn't from Ripon A.C. or Otley A.C. (steps 1 and 2). So Ann C. was from Westward Ho!.
7. The runner from Westward Ho! finished somewhere ahead of Bob Jr. (clue 1). So Bob Jr. didn't finish 1st.
8. Ann C. finished somewhere ahead of the runner from Ripon A.C. (clue 2). The runner from Ripon A.C. didn't finish 2nd (step 4). So the runner from Ripon A.C. finished 3rd.
9. Ann C. was from Westward Ho! (step 6). The runner from Westward Ho! wasn't the runner who ran 15 miles (step 3). So Ann C. wasn't the runner who ran 15 miles.
10. Ann C. was from Westward Ho! (step 6). Ann C. wasn't the runner who ran 150 miles (step 5). So the runner from Westward Ho! wasn't the runner who ran 150 miles.
11. Ann C. wasn't the runner who ran 15 or 150 miles (steps 5 and 9). So Ann C. was the runner who ran 1.5 miles.
12. The runner from Westward Ho! wasn't the runner who ran 15 or 150 miles (steps 3 and 10). So the runner from Westward Ho! was the runner who ran 1.5 miles.
13. The runner who ran 150 miles wasn't from Otley A.C. or Westward Ho! (steps 3 and 12). So the runner who ran 150 miles was from Ripon A.C.
14. The runner from Ripon A.C. finished 3rd (step 8). The runner from Ripon A.C. was the runner who ran 150 miles (step 13). So the runner who ran 150 miles finished 3rd.
15. The runner who ran 150 miles and Ann C. finished next to each other (clue 6). The runner who ran 150 miles finished 3rd (step 14). So Ann C. finished 2nd.
16. Whoever finished 1st wasn't Ann C. or Bob Jr. (steps 7 and 15). So Ann B. finished 1st.
17. Whoever finished 3rd wasn't Ann B. or Ann C. (steps 15 and 16). So Bob Jr. finished 3rd.
18. Ann C. finished 2nd (step 15). Ann C. was from Westward Ho! (step 6). So the runner from Westward Ho! finished 2nd.
19. Ann C. finished 2nd (step 15). Ann C. was the runner who ran 1.5 miles (step 11). So the runner who ran 1.5 miles finished 2nd.
20. Whoever finished 1st wasn't from Ripon A.C. or Westward Ho! (steps 8 and 18). So the runner from Otley A.C. finished 1st.
21. Whoever finished 1st wasn't the runner who ran 1.5 or 150 miles (steps 14 and 19). So the runner who ran 15 miles finished 1st.
