Who Won the Race? (puzzle 1, hard)

Runners: Ann, Bob, Cara, Dev, Eli
Shirt colors: red, blue, green, gold, white
Hometowns: Bath, Derby, Leeds, Ripon, York

There were no ties, and each entry in the grid belongs to exactly one runner.
“Immediately ahead” means that nobody finished in between.
“Somewhere ahead” means any number of places ahead, perhaps only one.
“Next to each other” means one place apart, in either order.

CLUES
1. Cara finished somewhere ahead of Ann.
2. Dev wasn't from Leeds.
3. The runner in gold and the runner from Derby finished next to each other.
4. Bob didn't finish 3rd.
5. The runner from Ripon was in blue.
6. Cara wasn't in white.
7. Eli finished somewhere ahead of the runner from York.
8. Ann and the runner from Leeds finished next to each other.
9. The runner in green didn't finish 2nd.
10. Dev didn't finish 5th.
11. Cara and the runner in gold finished next to each other.
12. The runner from Bath finished immediately ahead of the runner from Derby.
13. Bob finished somewhere ahead of Eli.
14. The runner in green wasn't from Leeds.
15. The runner from Ripon finished immediately ahead of Eli.

RESULT
Place  Runners  Shirt colors  Hometowns
1st    Bob      gold          Bath
2nd    Cara     red           Derby
3rd    Dev      blue          Ripon
4th    Eli      white         Leeds
5th    Ann      green         York

KEY
A tick also crosses out the rest of its row and column in that block of the grid.
1. Clue 2 says that Dev wasn't from Leeds.
2. The runner in gold and the runner from Derby finished next to each other (clue 3). So the runner in gold wasn't from Derby.
3. Clue 4 says that Bob didn't finish 3rd.
4. Clue 5 says that the runner from Ripon was in blue.
5. Clue 6 says that Cara wasn't in white.
6. Clue 9 says that the runner in green didn't finish 2nd.
7. Clue 10 says that Dev didn't finish 5th.
8. Clue 14 says that the runner in green wasn't from Leeds.
9. Cara finished somewhere ahead of Ann (clue 1). So Cara didn't finish 5th.
10. Eli finished somewhere ahead of the runner from York (clue 7). So Eli didn't finish 5th.
11. The runner from Bath finished immediately ahead of the runner from Derby (clue 12). So the runner from Bath didn't finish 5th.
12. The runner from Bath finished immediately ahead of the runner from Derby (clue 12). So the runner from Derby didn't finish 1st.
13. Bob finished somewhere ahead of Eli (clue 13). Eli didn't finish 5th (step 10). So Bob didn't finish 4th or 5th.
14. Whoever finished 5th wasn't Bob, Cara, Dev or Eli (steps 7, 9, 10 and 13). So Ann finished 5th.
15. The runner from Ripon finished immediately ahead of Eli (clue 15). So the runner from Ripon didn't finish 5th.
16. Ann and the runner from Leeds finished next to each other (clue 8). Ann finished 5th (step 14). So the runner from Leeds finished 4th.
17. The runner from Bath finished immediately ahead of the runner from Derby (clue 12). The runner from Derby didn't finish 4th (step 16). So the runner from Bath didn't finish 3rd.
18. The runner from Bath finished immediately ahead of the runner from Derby (clue 12). The runner from Bath didn't finish 4th (step 16). So the runner from Derby didn't finish 5th.
19. Whoever finished 5th wasn't from Bath, Derby, Leeds or Ripon (steps 11, 15, 16 and 18). So the runner from York finished 5th.
20. The runner in gold and the runner from Derby finished next to each other (clue 3). The runner from Derby didn't finish 4th (step 16). So the runner in gold didn't finish 5th.
21. The runner from Leeds finished 4th (step 16). Dev wasn't from Leeds (step 1). So Dev didn't finish 4th.
22. The runner from Leeds finished 4th (step 16). The runner from Leeds wasn't in green (step 8). So the runner in green didn't finish 4th.
23. The runner from York finished 5th (step 19). The runner in gold didn't finish 5th (step 20). So the runner from York wasn't in gold.
24. Whoever finished 3rd wasn't from Bath or Leeds (steps 16 and 17). The runner in gold was from Bath or Leeds (steps 2, 4 and 23). So the runner in gold didn't finish 3rd.
25. Cara and the runner in gold finished next to each other (clue 11). The runner in gold didn't finish 3rd or 5th (steps 20 and 24). So Cara didn't finish 4th.
26. Whoever finished 4th wasn't Ann, Bob, Cara or Dev (steps 13, 14, 21 and 25). So Eli finished 4th.
27. The runner from Ripon finished immediately ahead of Eli (clue 15). Eli finished 4th (step 26). So the runner from Ripon finished 3rd.
28. Whoever finished 1st wasn't from Derby, Leeds, Ripon or York (steps 12, 16, 19 and 27). So the runner from Bath finished 1st.
29. Whoever finished 2nd wasn't from Bath, Leeds, Ripon or York (steps 16, 19, 27 and 28). So the runner from Derby finished 2nd.
30. The runner in gold and the runner from Derby finished next to each other (clue 3). The runner from Derby finished 2nd (step 29). The runner in gold didn't finish 3rd (step 24). So the runner in gold finished 1st.
31. Cara and the runner in gold finished next to each other (clue 11). The runner in gold finished 1st (step 30). So Cara finished 2nd.
32. Whoever finished 3rd wasn't Ann, Bob, Cara or Eli (steps 3, 14, 26 and 31). So Dev finished 3rd.
33. Bob didn't finish 2nd, 3rd, 4th or 5th (steps 14, 26, 31 and 32). So Bob finished 1st.
34. Cara finished 2nd (step 31). Cara wasn't in white (step 5). So the runner in white didn't finish 2nd.
35. The runner from Ripon finished 3rd (step 27). The runner from Ripon was in blue (step 4). So the runner in blue finished 3rd.
36. Whoever finished 2nd wasn't in blue, green, gold or white (steps 6, 30, 34 and 35). So the runner in red finished 2nd.
37. Whoever finished 4th wasn't in red, blue, green or gold (steps 22, 30, 35 and 36). So the runner in white finished 4th.
38. Whoever finished 5th wasn't in red, blue, gold or white (steps 30, 35, 36 and 37). So the runner in green finished 5th.
