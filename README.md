# pacing
A package that replays a game's frame costs under thousands of resolution rules, and counts the
stutters, delay and blur that each would cause.
