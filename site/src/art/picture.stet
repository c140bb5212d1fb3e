// The picture that's cut into a block. It's only for showing, and no rule depends on it.
import json { Json }
import ./heron
import ./lighthouse
import ./shapes { Shape }
import ./tracing { Shading }

pub type Picture = heron | lighthouse | traced(Shading)

pub Picture is Json

pub fn Picture.shapes(self) -> List<Shape> {
  match self {
    :heron => heron.draw()
    :lighthouse => lighthouse.draw()
    :traced(shading) => tracing.draw(shading)
  }
}
