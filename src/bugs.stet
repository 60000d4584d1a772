// Stops a change when something that the code relies on is false. Use this in place of `panic` or
// `require` in whatever a tick runs, since `scheduler.tick` is proved not to reach it.
pub fn bug(assumption: Literal) -> never { panic(assumption) }
