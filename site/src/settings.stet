import storage

live squares = storage.slot("shows-squares", false)
live sound = storage.slot("has-sound", true)

pub live shows_squares = @squares.value
pub live has_sound = @sound.value

pub fn show_squares(is_on: Bool) { @squares.set(is_on) }
pub fn toggle_sound() { @sound.set(not @has_sound) }
