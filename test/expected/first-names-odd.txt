Who Won the Race? (puzzle 3, medium)

Runners: Anne-Marie Roy, Olu, Mary Jo van Dijk, Tomás O'Hara
Hometowns: New York, St Ives, Bath, Milton Keynes

There were no ties, and each entry in the grid belongs to exactly one runner.
“Immediately ahead” means that nobody finished in between.
“Somewhere ahead” means any number of places ahead, perhaps only one.
“Next to each other” means one place apart, in either order.

CLUES
1. The runner from Bath finished somewhere ahead of the runner from New York.
2. The runner from Bath didn't finish 1st.
3. The runner from Milton Keynes finished immediately ahead of Anne-Marie.
4. The runner from St Ives and Mary finished next to each other.
5. Anne-Marie wasn't from Bath.
6. Mary finished somewhere ahead of Tomás.
7. Anne-Marie wasn't from St Ives.

RESULT
Place  Runners           Hometowns
1st    Olu               St Ives
2nd    Mary Jo van Dijk  Bath
3rd    Tomás O'Hara      Milton Keynes
4th    Anne-Marie Roy    New York

KEY
A tick also crosses out the rest of its row and column in that block of the grid.
1. Clue 2 says that the runner from Bath didn't finish 1st.
2. The runner from Milton Keynes finished immediately ahead of Anne-Marie (clue 3). So Anne-Marie wasn't from Milton Keynes.
3. Clue 5 says that Anne-Marie wasn't from Bath.
4. Clue 7 says that Anne-Marie wasn't from St Ives.
5. Anne-Marie wasn't from St Ives, Bath or Milton Keynes (steps 2, 3 and 4). So Anne-Marie was from New York.
6. The runner from Bath finished somewhere ahead of the runner from New York (clue 1). So the runner from Bath didn't finish 4th.
7. The runner from Bath finished somewhere ahead of the runner from New York (clue 1). The runner from Bath didn't finish 1st (step 1). So the runner from New York didn't finish 1st or 2nd.
8. The runner from Milton Keynes finished immediately ahead of Anne-Marie (clue 3). So the runner from Milton Keynes didn't finish 4th.
9. The runner from Milton Keynes finished immediately ahead of Anne-Marie (clue 3). So Anne-Marie didn't finish 1st.
10. Mary finished somewhere ahead of Tomás (clue 6). So Tomás didn't finish 1st.
11. Anne-Marie was from New York (step 5). The runner from New York didn't finish 2nd (step 7). So Anne-Marie didn't finish 2nd.
12. The runner from Milton Keynes finished immediately ahead of Anne-Marie (clue 3). Anne-Marie didn't finish 2nd (step 11). So the runner from Milton Keynes didn't finish 1st.
13. Whoever finished 1st wasn't from New York, Bath or Milton Keynes (steps 1, 7 and 12). So the runner from St Ives finished 1st.
14. Whoever finished 4th wasn't from St Ives, Bath or Milton Keynes (steps 6, 8 and 13). So the runner from New York finished 4th.
15. The runner from St Ives and Mary finished next to each other (clue 4). The runner from St Ives finished 1st (step 13). So Mary finished 2nd.
16. Whoever finished 1st wasn't Anne-Marie, Mary or Tomás (steps 9, 10 and 15). So Olu finished 1st.
17. The runner from New York finished 4th (step 14). Anne-Marie was from New York (step 5). So Anne-Marie finished 4th.
18. Whoever finished 3rd wasn't Anne-Marie, Olu or Mary (steps 15, 16 and 17). So Tomás finished 3rd.
19. The runner from Milton Keynes finished immediately ahead of Anne-Marie (clue 3). Anne-Marie finished 4th (step 17). So the runner from Milton Keynes finished 3rd.
20. Whoever finished 2nd wasn't from New York, St Ives or Milton Keynes (steps 13, 14 and 19). So the runner from Bath finished 2nd.
