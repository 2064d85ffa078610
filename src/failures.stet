// The ways that a command can fail, apart from an error from the operating system.

// The request can't be carried out, and the books are as they were.
pub data Refused { message: Text }

// Something in the books isn't as this program wrote it.
pub data Damaged { message: Text }
