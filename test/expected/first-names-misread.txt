Who Won the Race? (puzzle 1, easy)

Runners: Ann Lee, Ann Roy, Eddie Fox, Cy Ng
Nicknames: Eddie, Goat, Rocket, Hare

There were no ties, and each entry in the grid belongs to exactly one runner.
“Immediately ahead” means that nobody finished in between.
“Somewhere ahead” means any number of places ahead, perhaps only one.
“Next to each other” means one place apart, in either order.

CLUES
1. Rocket and Hare finished next to each other.
2. Ann Lee and Eddie Fox finished next to each other.
3. Hare finished somewhere ahead of Cy.
4. Rocket didn't finish 2nd.
5. Cy didn't finish 4th.
6. Goat didn't finish 4th.
7. Ann Lee wasn't Hare.
8. Cy wasn't Goat.

RESULT
Place  Runners    Nicknames
1st    Ann Lee    Goat
2nd    Eddie Fox  Hare
3rd    Cy Ng      Rocket
4th    Ann Roy    Eddie

KEY
A tick also crosses out the rest of its row and column in that block of the grid.
1. Clue 4 says that Rocket didn't finish 2nd.
2. Clue 5 says that Cy didn't finish 4th.
3. Clue 6 says that Goat didn't finish 4th.
4. Clue 7 says that Ann Lee wasn't Hare.
5. Clue 8 says that Cy wasn't Goat.
6. Rocket and Hare finished next to each other (clue 1). Rocket didn't finish 2nd (step 1). So Hare didn't finish 1st.
7. Hare finished somewhere ahead of Cy (clue 3). Hare didn't finish 1st (step 6). Cy didn't finish 4th (step 2). So Hare finished 2nd.
8. Hare finished somewhere ahead of Cy (clue 3). Hare finished 2nd (step 7). Cy didn't finish 4th (step 2). So Cy finished 3rd.
9. Rocket and Hare finished next to each other (clue 1). Hare finished 2nd (step 7). So Rocket didn't finish 4th.
10. Whoever finished 4th wasn't Goat, Rocket or Hare (steps 3, 7 and 9). So Eddie finished 4th.
11. Ann Lee and Eddie Fox finished next to each other (clue 2). Eddie Fox didn't finish 3rd (step 8). So Ann Lee didn't finish 4th.
12. Ann Lee and Eddie Fox finished next to each other (clue 2). Ann Lee didn't finish 3rd (step 8). So Eddie Fox didn't finish 4th.
13. Whoever finished 4th wasn't Ann Lee, Eddie Fox or Cy (steps 8, 11 and 12). So Ann Roy finished 4th.
14. Hare finished 2nd (step 7). Hare wasn't Ann Lee (step 4). So Ann Lee didn't finish 2nd.
15. Cy finished 3rd (step 8). Cy wasn't Goat (step 5). So Goat didn't finish 3rd.
16. Whoever finished 2nd wasn't Ann Lee, Ann Roy or Cy (steps 8, 13 and 14). So Eddie Fox finished 2nd.
17. Whoever finished 3rd wasn't Eddie, Goat or Hare (steps 7, 10 and 15). So Rocket finished 3rd.
18. Ann Lee didn't finish 2nd, 3rd or 4th (steps 8, 13 and 16). So Ann Lee finished 1st.
19. Goat didn't finish 2nd, 3rd or 4th (steps 7, 10 and 17). So Goat finished 1st.
