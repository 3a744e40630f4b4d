// How the library says what it's doing, and hears that it should stop.

// The parts of a check, in the order that they run. With a mark, or open creases in a rough
// drawing, `searching` and `verifying` may take several turns.
pub type Stage = joining | folding | overlapping | searching | verifying | narrowing

// `done` is at most `total`. It can go back down, as when the search undoes a guess.
pub data Progress { stage: Stage, done: Int, total: Int }

// Each long loop calls a function named `tell` on every pass, which fails with this to stop it.
pub data Canceled {}
