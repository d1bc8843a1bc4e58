// A reader's five moves, and the levels that they define.
//
// 1. Mark what one clue says about its own pair.
// 2. Tick the last box left in a row or column of a block. Any tick crosses out the rest of both.
// 3. Use one clue, and the places left for one of its runners, to rule out places for the other.
// 4. Where two things are ticked together, copy the marks of one to the other.
// 5. Cross out a pair because nothing in some third category is open to both.

// A puzzle's level is the first whose moves can give every entry its place.
pub table Level | last_move: Int {
  easy          | 3
  medium        | 4
  hard          | 5
}
