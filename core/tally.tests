test "a tally's totals are those of a list of the chunks" (changes: List<(u16, Least)>) {
  var tally = Tally.new(), sizes = List<Size>()
  for (number, least) in changes {
    if number % 3 == 0 and sizes.pop() is some(size) {
      tally.change(size, -size)
    } else {
      sizes.push(number % 300)
      tally.change(Int(number % 300), Int(number % 300))
    }

    expect tally.words == sizes.filter(size => size >= tally.least).sum()
    expect tally.words_from(least) == sizes.filter(size => size >= least).sum()
    tally.set_least(least)
  }
}
