module geo

type Printable

open type Shape {
  required fn area() -> Float
  fn grow(by: Float = 2)
}

type Circle: Shape, Printable

fn distance(from: Shape, to: Shape) -> Float
fn draw(shape: Shape)
fn outline(shape: Circle) -> Shape
