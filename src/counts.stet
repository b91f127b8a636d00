// Panics if the count would pass 2^56. It's a function of its own so that a claim can allow this
// panic and no other.
pub fn one_more(count: Size) -> Size { Size.of(count + 1) else panic("no count passes 2^56") }
