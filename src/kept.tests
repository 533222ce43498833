// Files that earlier releases made. They stand for the models that users have saved, so never make
// them again. A new format gets a file of its own.

// These are all from one text.
pub const kept_text: [u8] = embed "kept/preaching.txt"
pub const kept_sermons: [u8] = embed "kept/sermons.txt"
pub const first_model: [u8] = embed "kept/preaching.first.model"
pub const second_model: [u8] = embed "kept/preaching.second.model"

// These are from a text that Notepad saved as UTF-16.
pub const utf16_model: [u8] = embed "kept/utf16.second.model"
pub const utf16_sermon: [u8] = embed "kept/utf16.sermon.txt"
