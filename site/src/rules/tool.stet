// What the pointer does on the picture. The tools that aren't for a drawing are for a berg.

pub table Tool | is_for_drawing: Bool {
  pen          | true
  move         | true
  eraser       | true
  push         | false
  melt         | false
}
