// Each mill's name and color.
import shading { Rgb, srgb }
import ./tastes { MillId }

pub table Livery | title: Str   | hex: u32 | css: Literal {
  poppy          | "Poppy"      | 0xe4584b | "#e4584b"
  cornflower     | "Cornflower" | 0x5f9be8 | "#5f9be8"
  marigold       | "Marigold"   | 0xf5ae2c | "#f5ae2c"
  heather        | "Heather"    | 0xa672d2 | "#a672d2"
  mint           | "Mint"       | 0x3cc0a4 | "#3cc0a4"
  clover         | "Clover"     | 0xf59ac0 | "#f59ac0"
  sorrel         | "Sorrel"     | 0xb2d23e | "#b2d23e"
  sloe           | "Sloe"       | 0x5558c4 | "#5558c4"
  chestnut       | "Chestnut"   | 0xa9622f | "#a9622f"
}

const colors = Livery.all.map(livery => srgb(livery.hex))

pub fn of(mill: MillId) -> Livery { Livery.all[mill] }

pub fn color_of(mill: MillId) -> Rgb { colors[mill] }

pub fn name_of(mill: MillId) -> Text { "{of(mill).title} Mill" }
