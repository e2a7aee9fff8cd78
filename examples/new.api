module geo

export geo.measure.distance

type Printable

open type Shape {
  required fn area() -> Float
  required fn perimeter() -> Float
  fn grow(by: Float = 1.5)
}

type Circle: Shape, Printable {
  fn perimeter() -> Float
}

fn draw(shape: Shape)
fn draw(text: Printable)
fn outline(shape: Shape, width: Int = 1) -> Shape

module geo.measure

fn distance(from: geo.Shape, to: geo.Shape) -> Float
