// A mistake in what the user asked for. The message says what to change.
pub data Refusal { message: Text }
