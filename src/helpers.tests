import ./number { Number }

pub fn exact(text: Str) -> Number { Number.read(text) else panic("a test's number is valid") }
