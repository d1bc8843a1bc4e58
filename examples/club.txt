# One category on each line. The finishing places are added for you.
Runners: Ann, Bob, Cara, Dev, Eli
Shirt colors: red, blue, green, gold, white
Hometowns: Bath, Derby, Leeds, Ripon, York
