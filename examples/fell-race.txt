# A phrase in parentheses says how a clue should put it, with * for the entry.
Runners: Priya, Tomás, Grace, Olu, Hamish, Mei
Vests (in the * vest): scarlet, teal, amber, violet, black, striped
Clubs (representing *): Ambleside, Borrowdale, Keswick, Pudsey, Rossendale, Todmorden
Snacks (who carried *): flapjack, jelly babies, mint cake, raisins, a banana, malt loaf
