Ann Lee's Last Race (puzzle 2, easy)

Coaches: Pat Doyle, Sue Marsh, Tim Frost
Names: Ann Lee, Bob Okafor, Cara Singh
Nicknames: Mountain Goat, Steady Eddie, Pocket Rocket

There were no ties, and each entry in the grid belongs to exactly one runner.
“Immediately ahead” means that nobody finished in between.
“Somewhere ahead” means any number of places ahead, perhaps only one.
“Next to each other” means one place apart, in either order.

CLUES
1. The runner coached by Sue Marsh finished somewhere ahead of Ann.
2. Steady Eddie wasn't the runner coached by Sue Marsh.
3. Pocket Rocket wasn't the runner coached by Tim Frost.
4. The runner coached by Pat Doyle and Mountain Goat finished next to each other.
5. Cara wasn't Pocket Rocket.
6. Cara didn't finish 2nd.
7. Cara finished somewhere ahead of Ann.
8. Mountain Goat wasn't Cara.

RESULT
Place  Coaches    Names       Nicknames
1st    Tim Frost  Cara Singh  Steady Eddie
2nd    Sue Marsh  Bob Okafor  Mountain Goat
3rd    Pat Doyle  Ann Lee     Pocket Rocket

KEY
A tick also crosses out the rest of its row and column in that block of the grid.
1. Clue 6 says that Cara didn't finish 2nd.
2. The runner coached by Sue Marsh finished somewhere ahead of Ann (clue 1). So the runner coached by Sue Marsh didn't finish 3rd.
3. Cara finished somewhere ahead of Ann (clue 7). Cara didn't finish 2nd (step 1). So Cara finished 1st.
4. Mountain Goat wasn't Cara (clue 8). Cara finished 1st (step 3). So Mountain Goat didn't finish 1st.
5. Cara wasn't Pocket Rocket (clue 5). Cara finished 1st (step 3). So Pocket Rocket didn't finish 1st.
6. Whoever finished 1st wasn't Mountain Goat or Pocket Rocket (steps 4 and 5). So Steady Eddie finished 1st.
7. Steady Eddie wasn't the runner coached by Sue Marsh (clue 2). Steady Eddie finished 1st (step 6). The runner coached by Sue Marsh didn't finish 3rd (step 2). So the runner coached by Sue Marsh finished 2nd.
8. The runner coached by Pat Doyle and Mountain Goat finished next to each other (clue 4). The runner coached by Pat Doyle didn't finish 2nd (step 7). So Mountain Goat finished 2nd.
9. Whoever finished 3rd wasn't Mountain Goat or Steady Eddie (steps 6 and 8). So Pocket Rocket finished 3rd.
10. The runner coached by Sue Marsh finished somewhere ahead of Ann (clue 1). The runner coached by Sue Marsh finished 2nd (step 7). So Ann finished 3rd.
11. Whoever finished 2nd wasn't Ann or Cara (steps 3 and 10). So Bob finished 2nd.
12. Pocket Rocket wasn't the runner coached by Tim Frost (clue 3). The runner coached by Tim Frost didn't finish 2nd (step 7). Pocket Rocket finished 3rd (step 9). So the runner coached by Tim Frost finished 1st.
13. Whoever finished 3rd wasn't the runner coached by Sue Marsh or Tim Frost (steps 7 and 12). So the runner coached by Pat Doyle finished 3rd.
