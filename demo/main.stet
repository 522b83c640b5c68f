// A program that uses the package: a drawing list of colors, rectangles and labels.
import mixed { Lanes }

data Rectangle { x: Int, width: Int }

// Lane a has the colors, lane b the rectangles and lane c the labels.
type Drawing = Lanes<Text, Rectangle, Text>

// Makes one call for each batch, as a renderer would.
fn draw(drawing: Drawing) {
  for batch in drawing.batches() {
    color = drawing.latest_a_before(batch.start) else "black"
    match batch.items {
      :a(_) => {}
      :b(rectangles) => Console.print("  {color} rectangles at {rectangles.map(it => it.x)}")
      :c(labels) => Console.print("  {color} labels: {labels.join(", ")}")
      :d(_) => {}  // This lane is unused, so it never has a batch.
    }
  }
}

fn main() {
  var drawing = Drawing.of([
    :b(Rectangle { x: 0, width: 10 }),
    :a("red"),
    :b(Rectangle { x: 20, width: 10 }),
    :c("door"),
    :b(Rectangle { x: 40, width: 5 }),
  ])

  Console.print("At first:")
  draw(drawing)

  // Moving the label to the end leaves two rectangles side by side, in one batch.
  label = drawing.remove(3)
  drawing.push(label)
  drawing.insert(4, :a("blue"))

  // A pass over one kind doesn't look at the others.
  for edit rectangle in drawing.lane_b() { rectangle.x += 100 }
  drawing.replace_c(drawing.lane_c().map(text => text.upper_ascii()))

  Console.print("After editing:")
  draw(drawing)

  if drawing.position_of(:b, 2) is some(position) {
    Console.print("Rectangle 2 is at position {position}.")
  }

  _ = drawing.replace_a(["green"]) catch refusal { Console.print("Refused: {refusal}.") }
}
