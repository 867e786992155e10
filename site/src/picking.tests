// One of the choices, for any number that's drawn.
pub fn pick<T: Copy>(choices: [T], drawn: u8) -> T { choices[Int(drawn) % choices.size] }
