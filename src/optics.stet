// Paraxial rays, and the matrices that carry them through a lens.
import extra/dual { Dual }

pub data Ray<T: Float> { height: T, angle: T }
pub Ray is vector

// A ray leaves at height a * height + b * angle, and at angle c * height + d * angle.
pub data Matrix<T> { a: T, b: T, c: T, d: T }

// How fast the lens's properties change with each entry of its matrix.
pub data Sensitivity { determinant: Matrix<F64>, back_focus: Matrix<F64> }

pub fn Matrix.entries<T: Plain>(self) -> [T; 4] { [@a, @b, @c, @d] }

pub fn Matrix.map<T: Plain, U: Plain, E>(self, f: fn(T) -> U fails E) -> Matrix<U> {
  Matrix { a: f(@a), b: f(@b), c: f(@c), d: f(@d) }
}

fn transform<T: Float>(lens: Matrix<T>, ray: Ray<T>) -> Ray<T> {
  Ray { height: lens.a, angle: lens.c } * ray.height
    + Ray { height: lens.b, angle: lens.d } * ray.angle
}

fn determinant<T: Float>(lens: Matrix<T>) -> T { lens.a * lens.d - lens.b * lens.c }

// How far behind the lens a ray that came in parallel to the axis crosses it.
fn back_focus<T: Float>(lens: Matrix<T>) -> T {
  leaving = transform(lens, Ray { height: T(1), angle: T(0) })
  -leaving.height / leaving.angle
}

// The back focus's slopes may be infinite or NaN if c is zero or nearly so.
pub fn sensitivity(lens: Matrix<F64>) -> Sensitivity {
  [a, b, c, d] = Dual.variables(lens.entries())
  variables = Matrix { a, b, c, d }
  Sensitivity {
    determinant: slopes(determinant(variables)),
    back_focus: slopes(back_focus(variables)),
  }
}

fn slopes(property: Dual<F64, 4>) -> Matrix<F64> {
  [a, b, c, d] = property.d
  Matrix { a, b, c, d }
}
