// Complex numbers, for phasors, admittances and power.

pub data Complex { re: F64, im: F64 }

pub Complex is vector

pub const zero = Complex { re: 0.0, im: 0.0 }
pub const one = Complex { re: 1.0, im: 0.0 }

pub fn Complex.new(re: F64, im: F64) -> Complex { Complex { re, im } }

pub fn Complex.polar(magnitude: F64, radians: F64) -> Complex {
  Complex(magnitude * radians.cos(), magnitude * radians.sin())
}

pub fn Complex.times(self, other: Complex) -> Complex {
  Complex(@re * other.re - @im * other.im, @re * other.im + @im * other.re)
}

pub fn Complex.over(self, other: Complex) -> Complex {
  self * other.conjugate() / other.magnitude_squared()
}

pub fn Complex.conjugate(self) -> Complex { Complex(@re, -@im) }

pub fn Complex.magnitude_squared(self) -> F64 { @re * @re + @im * @im }

pub fn Complex.magnitude(self) -> F64 { @magnitude_squared().sqrt() }

pub fn Complex.degrees(self) -> F64 { @im.atan2(@re).to_degrees() }

expect Complex(1.0, 2.0) * Complex(3.0, 4.0) == Complex(-5.0, 10.0)
expect Complex(-5.0, 10.0) / Complex(3.0, 4.0) == Complex(1.0, 2.0)
expect Complex(3.0, -4.0).magnitude() == 5.0
expect Complex.polar(2.0, 0.5).degrees().is_near(28.6479, 1e-4)
