// A canyon for the tests of other modules to put things in.
pub fn with_shops(count: Size) -> Canyon {
  var rng = random.new(1)
  Canyon.new(count, edit rng)
}
