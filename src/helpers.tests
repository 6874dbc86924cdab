import ./number { Number }

pub fn exact(text: Str) -> Number { Number.read(text) else panic("the test wrote a number") }
