// What one pixel becomes in another format. The lookup tables are filled from these rules.

part of format

// Returns the color of a pixel's value, at 8 bits a channel.
pub fn Format.color_of(self, value: u32) -> Color { levels_of(self, value).color() }

// Returns the value that a color has in this format.
pub fn Format.value_of(self, color: Color) -> u32 { value_at(self, color.levels()) }

// Returns the value that a pixel has after a copy from one format to a different one.
pub fn convert(value: u32, from: Format, to: Format) -> u32 {
  claim never panics

  match (from.colors, to.colors) {
    (:indexed(source), :indexed(target)) if keeps_index(value, source, target) => value

    // Going by way of luma would keep only 16 bits.
    (:gray(source), :gray(target)) => target.level.place(source.level.level(value))
      | target.alpha.place(alpha_at(source.alpha, value))

    else => value_at(to, levels_of(from, value))
  }
}

// A palette may list a color twice, and a copy that keeps the palette should keep the index.
fn keeps_index(value: u32, from: Palette, to: Palette) -> Bool {
  value < min(from.size, to.size) and from[value] == to[value]
}

// A picture may use an index that its palette lacks. Like PNG decoders, we show that as black.
const missing_entry = Color { red: 0, green: 0, blue: 0 }

fn levels_of(format: Format, value: u32) -> Levels {
  match format.colors {
    :rgb(rgb) => rgb.levels(value)
    :gray(gray) => gray.levels(value)
    :indexed(palette) => (palette.get(value) else missing_entry).levels()
  }
}

pub fn Rgb.levels(self, value: u32) -> Levels {
  Levels {
    red: @red.level(value),
    green: @green.level(value),
    blue: @blue.level(value),
    alpha: alpha_at(@alpha, value),
  }
}

pub fn Gray.levels(self, value: u32) -> Levels {
  level = @level.level(value)
  Levels { red: level, green: level, blue: level, alpha: alpha_at(@alpha, value) }
}

fn alpha_at(alpha: Channel, value: u32) -> Level {
  if alpha.width == 0 { full } else { alpha.level(value) }
}

fn value_at(format: Format, levels: Levels) -> u32 {
  match format.colors {
    :rgb(rgb) => rgb.pack(levels)
    :gray(gray) => gray.level.place(levels.luma()) | gray.alpha.place(levels.alpha)
    :indexed(palette) => nearest(palette, levels.color_for(palette))
  }
}

pub fn Rgb.pack(self, levels: Levels) -> u32 {
  @red.place(levels.red)
    | @green.place(levels.green)
    | @blue.place(levels.blue)
    | @alpha.place(levels.alpha)
}
