Who Won the Race? (puzzle 635, easy)

Runners: Ann, Bob, Cara, Dev
Shirt colors: red, blue, green, gold
Hometowns: Bath, Derby, Leeds, Ripon

There were no ties, and each entry in the grid belongs to exactly one runner.
“Immediately ahead” means that nobody finished in between.
“Somewhere ahead” means any number of places ahead, perhaps only one.
“Next to each other” means one place apart, in either order.

CLUES
1. Ann finished somewhere ahead of the runner from Ripon.
2. The runner in blue finished somewhere ahead of the runner in green.
3. The runner from Derby and Cara finished next to each other.
4. The runner in red finished somewhere ahead of Dev.
5. The runner in green finished immediately ahead of Ann.
6. The runner from Bath finished immediately ahead of Cara.

RESULT
Place  Runners  Shirt colors  Hometowns
1st    Bob      blue          Bath
2nd    Cara     green         Leeds
3rd    Ann      red           Derby
4th    Dev      gold          Ripon

KEY
A tick also crosses out the rest of its row and column in that block of the grid.
1. Ann finished somewhere ahead of the runner from Ripon (clue 1). So Ann didn't finish 4th.
2. The runner in blue finished somewhere ahead of the runner in green (clue 2). So the runner in blue didn't finish 4th.
3. The runner in blue finished somewhere ahead of the runner in green (clue 2). So the runner in green didn't finish 1st.
4. The runner in red finished somewhere ahead of Dev (clue 4). So the runner in red didn't finish 4th.
5. The runner in red finished somewhere ahead of Dev (clue 4). So Dev didn't finish 1st.
6. The runner in green finished immediately ahead of Ann (clue 5). The runner in green didn't finish 1st (step 3). Ann didn't finish 4th (step 1). So the runner in green finished 2nd.
7. The runner in green finished immediately ahead of Ann (clue 5). The runner in green finished 2nd (step 6). So Ann finished 3rd.
8. Whoever finished 4th wasn't in red, blue or green (steps 2, 4 and 6). So the runner in gold finished 4th.
9. The runner from Bath finished immediately ahead of Cara (clue 6). Cara didn't finish 3rd (step 7). So the runner from Bath didn't finish 2nd.
10. The runner from Bath finished immediately ahead of Cara (clue 6). So Cara didn't finish 1st.
11. Whoever finished 1st wasn't Ann, Cara or Dev (steps 5, 7 and 10). So Bob finished 1st.
12. Ann finished somewhere ahead of the runner from Ripon (clue 1). Ann finished 3rd (step 7). So the runner from Ripon finished 4th.
13. The runner in blue finished somewhere ahead of the runner in green (clue 2). The runner in green finished 2nd (step 6). So the runner in blue finished 1st.
14. Whoever finished 3rd wasn't in blue, green or gold (steps 6, 8 and 13). So the runner in red finished 3rd.
15. The runner from Derby and Cara finished next to each other (clue 3). Cara didn't finish 1st or 3rd (steps 7 and 11). So the runner from Derby didn't finish 2nd.
16. Whoever finished 2nd wasn't from Bath, Derby or Ripon (steps 9, 12 and 15). So the runner from Leeds finished 2nd.
17. The runner in red finished somewhere ahead of Dev (clue 4). The runner in red finished 3rd (step 14). So Dev finished 4th.
18. Whoever finished 2nd wasn't Ann, Bob or Dev (steps 7, 11 and 17). So Cara finished 2nd.
19. The runner from Bath finished immediately ahead of Cara (clue 6). Cara finished 2nd (step 18). So the runner from Bath finished 1st.
20. Whoever finished 3rd wasn't from Bath, Leeds or Ripon (steps 12, 16 and 19). So the runner from Derby finished 3rd.
