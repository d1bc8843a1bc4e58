# Who Won the Race

A logic grid maker. It invents the result of a race, and writes clues from which readers can work it
out.
