// Replays a game's frame costs under many resolution rules, and keeps the rules that no other
// beats.

pub module
