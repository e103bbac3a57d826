// The drawing: an SVG file that prints on one landscape A4 page.
import markup
import ./arrows
import ./figures
import ./grid
import ./key { Key }
import ./labels
import ./paper { View }
import ./room { Room }
import ./stacking { Stack }

const signature = """
  <?xml version="1.0" encoding="UTF-8"?>
  <!-- Made by floorplan draw, which may replace any file that begins with these two lines. -->

  """

pub fn has_signature(file: [u8]) -> Bool { file.starts_with(signature) }

const opening = """
  <svg xmlns="http://www.w3.org/2000/svg" width="297mm" height="210mm" viewBox="0 0 297 210" style="background: #fff">
  <style>@page \{ size: A4 landscape; margin: 0 }</style>

  """

pub fn encode(room: Room) -> List<u8> {
  concat([signature, opening, contents(room).xml(), "</svg>\n"])
}

fn contents(room: Room) -> Html {
  legend = Key(room)
  layouts = legend.layouts()
  if room.pieces.is_empty() { return legend.svg(layouts[0]) }

  // The key goes wherever it lets the room be larger.
  views = layouts.map(layout => View.fitting(room.pieces, grid.frame_in(layout.rest)))
  best = views.find_max_by(view => view.scale) else panic("the key has a layout")
  view = views[best]
  stack = Stack(figures.of(room, view))
  shapes = stack.figures.map(figure => figure.svg())
  pointers = arrows.of(stack)
  numbers = labels.of(stack, pointers.map(arrow => arrow.area), view.frame)
  Html.join([
    grid.svg(view),
    "<g id=\"pieces\">\n{shapes}</g>\n",
    arrows.svg(pointers),
    labels.svg(numbers),
    legend.svg(layouts[best]),
  ])
}
