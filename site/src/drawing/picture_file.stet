import markup
import ../face { Face }
import ./sketch

// A portrait as an SVG file of its own.
pub fn svg(face: Face, title: Str) -> Text {
  var paths = List<Html>()
  for layer in sketch.layers(face) {
    paths.push("<path d='{layer.path}' fill='{layer.paint.color}'/>")
  }

  file: Html = "<svg xmlns='http://www.w3.org/2000/svg' viewBox='{sketch.view_box(face)}'><title>{title}</title>{paths}</svg>"
  file.text()
}
