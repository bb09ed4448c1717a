import json { Json }

pub table Fabric | title: Str | color: Literal {
  teal           | "Teal"     | "#1f8a85"
  plum           | "Plum"     | "#86407f"
  moss           | "Moss"     | "#5d8038"
  cobalt         | "Cobalt"   | "#3a66c4"
  cocoa          | "Cocoa"    | "#8a5636"
}

pub Fabric is Json

// The color's red, green and blue, from 0 to 255.
pub fn Fabric.channels(self) -> List<F64> {
  [1, 3, 5].map(
    at => F64(@color[at..at + 2].parse_digits(16) else panic("a color is written in hex"))
  )
}

expect Fabric.teal.channels() == [31.0, 138.0, 133.0]
