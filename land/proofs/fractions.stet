// Shows that dividing two numbers by their greatest common divisor leaves no common factor.

part of acres

proof fn reduces_fully(a: Int, b: Int, common: Int) {
  require a >= 0, 0 < b <= Int.max_value(), common > 0, a % common == 0, b % common == 0
  require every d: Int {
    if d > 0 and a % d == 0 and b % d == 0 { common % d == 0 }
  }

  claim every factor: Int {
    if factor > 1 { a / common % factor != 0 or b / common % factor != 0 }
  } by {
    if a / common % factor == 0 and b / common % factor == 0 {
      // A factor of `a / common` makes `common * factor` a divisor of `a`.
      divisors_multiply(a, common, factor)

      // Then `common * factor` divides both, and is greater than their greatest divisor.
      divisors_multiply(b, common, factor)
    }
  }
}

proof fn divisors_multiply(n: Int, first: Int, second: Int) {
  require n >= 0, first > 0, second > 0, n % first == 0, n / first % second == 0
  claim n % (first * second) == 0
  claim n == 0 or first * second <= n
}
