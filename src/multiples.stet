// Facts about multiples, for proofs about tables that count beats in a unit.

pub spec fn is_multiple(n: Int, unit: Int) -> Bool {
  opaque
  unit > 0 and n >= 0 and n % unit == 0
}

pub proof fn first_two(unit: Int) {
  require unit > 0
  claim is_multiple(0, unit), is_multiple(unit, unit)
}

pub proof fn sum(a: Int, b: Int, unit: Int) {
  require is_multiple(a, unit), is_multiple(b, unit)
  claim is_multiple(a + b, unit)
  claim (a + b) / unit == a / unit + b / unit

  prove a + b == (a / unit + b / unit) * unit
}

pub proof fn gap(a: Int, b: Int, unit: Int) {
  require is_multiple(a, unit), is_multiple(b, unit)
  claim a >= b or a + unit <= b

  prove a == a / unit * unit, b == b / unit * unit
  prove a / unit >= b / unit or (a / unit + 1) * unit <= b / unit * unit
}

pub proof fn of_a_multiple(n: Int, unit: Int, smaller: Int) {
  require is_multiple(n, unit), is_multiple(unit, smaller)
  claim is_multiple(n, smaller)

  prove n == n / unit * unit, unit == unit / smaller * smaller
  prove n == (n / unit * (unit / smaller)) * smaller
}
