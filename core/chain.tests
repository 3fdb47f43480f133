import ../bench/shorthand { changed }
import ./facts { Fact, Fragment }

// Each list of facts has a second to itself, so the list at index n is step 2n + 1.
fn row(seconds: [List<Fact>]) -> List<Step> {
  var fragments = List<Fragment>()
  for second, group in seconds {
    for fact in group {
      fragments.push(Fragment { id: "", at: Moment.from_seconds(second), fact })
    }
  }

  steps.lay_out(fragments, 1000)
}

test "a value is carried both ways, as far as the steps are trusted" {
  laid_out = row([[:added(1)], [:held(:number(10))], [:added(2)]])
  var is_trusted = List.filled(laid_out.size, true)
  expect forward(laid_out, is_trusted)[7].values.only() == :number(12)
  expect backward(laid_out, is_trusted)[0].values.only() == :number(9)

  is_trusted = without(is_trusted, [Run { start: 2, end: 5 }])
  expect not forward(laid_out, is_trusted)[7].values.is_finite()
  expect not backward(laid_out, is_trusted)[0].values.is_finite()
}

test "a value rests on the nearest fragment that states one" {
  laid_out = row([[:held(:number(1))], [changed(1, 2)], [:added(2)]])
  expect forward(laid_out, List.filled(laid_out.size, true))[7].origin == 1
}

test "a break reaches back over amounts to the last value that was stated" {
  laid_out =
    row([[:held(:number(0))], [changed(0, 1)], [:added(2)], [changed(9, 10)], [changed(10, 0)]])
  expect breaks(laid_out) == [Run { start: 4, end: 7 }]
}

test "one missing change can explain two breaks" {
  there_and_back = [changed(1, 2), changed(2, 1)].list()
  laid_out =
    row([[:held(:number(1))], there_and_back, [changed(2, 3), changed(3, 2)], [:held(:number(3))]])
  expect breaks(laid_out) == [Run { start: 2, end: 5 }, Run { start: 4, end: 7 }]
  expect joined(breaks(laid_out)) == [Run { start: 2, end: 7 }]
}
