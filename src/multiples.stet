// Facts about multiples, for proofs about tables that count beats in a unit.

pub spec fn is_multiple(n: Int, unit: Int) -> Bool {
  opaque
  unit > 0 and n >= 0 and n % unit == 0
}

pub proof fn sum(a: Int, b: Int, unit: Int) {
  require is_multiple(a, unit), is_multiple(b, unit)
  claim is_multiple(a + b, unit)
  claim (a + b) / unit == a / unit + b / unit
}

pub proof fn gap(a: Int, b: Int, unit: Int) {
  require is_multiple(a, unit), is_multiple(b, unit)
  claim a >= b or a + unit <= b
}
