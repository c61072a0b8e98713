// Why a run stops, which decides its exit code. Each case holds the message for the user.
pub type Failure = bad_input(Text) | not_saved(Text)
