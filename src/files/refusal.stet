// A failure that's about one of the user's files. The message begins with that file's name.
pub data Refusal { message: Text }
