const search = Search { low: -2.0, high: 3.0, tolerance: 1e-6 }

type Shape = straight | steep | flat | step

fn Shape.at(self, x: F64) -> F64 {
  match self {
    :straight => x
    :steep => (6.0 * x).expm1()
    :flat => (20.0 * x).tanh()
    :step => if x < 0.0 { -1.0 } else { 1.0 }
  }
}

test "it finds a crossing or says why not, and stays in range" (shape: Shape, root: i8, guess: i8) {
  crossing = F64(root) / 25.0 + 0.001
  var tried = List<F64>()
  outcome = search.run(F64(guess) / 25.0, 1.0, x => {
    tried.push(x)
    shape.at(x - crossing)
  })

  last = tried[tried.size - 1]
  expect tried.all(x => -2.0 <= x <= 3.0) and tried.size <= 70
  if crossing < -2.0 {
    expect outcome == :below and last == -2.0
  } else if crossing > 3.0 {
    expect outcome == :above and last == 3.0
  } else {
    expect outcome == if shape is :step { Outcome.jump } else { Outcome.found }
    expect last.is_near(crossing, 1e-6)
  }
}

test "a function that gives no number is never taken for a crossing" {
  expect search.run(0.0, 1.0, _ => F64.nan()) != :found
}
