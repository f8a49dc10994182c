import storage

live squares = storage.slot("shows-squares", false)

pub live shows_squares = @squares.value

pub fn show_squares(is_on: Bool) { @squares.set(is_on) }
