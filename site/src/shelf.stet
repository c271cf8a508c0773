// The inks and papers that the studio has in stock.
import ./rules/inks { Pots, Rgb }

pub table Pigment | label: Str      | code: u32 {
  naples          | "Naples yellow" | 0xf4d58d
  apricot         | "Apricot"       | 0xeba05f
  madder          | "Madder"        | 0xc4574a
  mulberry        | "Mulberry"      | 0x6b3a5b
  indigo          | "Indigo"        | 0x1f2440
  ice             | "Ice blue"      | 0xcfe3df
  cerulean        | "Cerulean"      | 0x8dbcc6
  delft           | "Delft blue"    | 0x4a84a8
  prussian        | "Prussian blue" | 0x224a78
  lamp_black      | "Lamp black"    | 0x16181f
  primrose        | "Primrose"      | 0xeee3a0
  lichen          | "Lichen"        | 0xb5c47c
  verdigris       | "Verdigris"     | 0x5d9b7c
  viridian        | "Viridian"      | 0x286260
  spruce          | "Spruce"        | 0x122c2e
  shell           | "Shell pink"    | 0xf7cdbf
  rose            | "Rose"          | 0xe2949f
  heather         | "Heather"       | 0x9670a6
  violet          | "Violet"        | 0x4b4682
  ochre           | "Ochre"         | 0xdba846
  sienna          | "Burnt sienna"  | 0xb3622e
  umber           | "Burnt umber"   | 0x33201a
  pearl           | "Pearl gray"    | 0xd9d6cc
  ash             | "Ash gray"      | 0xa5a59f
  vermilion       | "Vermilion"     | 0xd9452b
  slate           | "Slate"         | 0x4a4e57
  white           | "White"         | 0xffffff
}

pub type InkSet = sundown | glacier | fern | twilight | canyon | ember

pub table label(set: InkSet) -> Text {
  :sundown  => "Sundown"
  :glacier  => "Glacier"
  :fern     => "Fern"
  :twilight => "Twilight"
  :canyon   => "Canyon"
  :ember    => "Ember"
}

table pigments(set: InkSet) -> [Pigment; 5] {
  :sundown  => [:naples, :apricot, :madder, :mulberry, :indigo]
  :glacier  => [:ice, :cerulean, :delft, :prussian, :lamp_black]
  :fern     => [:primrose, :lichen, :verdigris, :viridian, :spruce]
  :twilight => [:shell, :rose, :heather, :violet, :indigo]
  :canyon   => [:naples, :ochre, :sienna, :viridian, :umber]
  :ember    => [:pearl, :ash, :vermilion, :slate, :lamp_black]
}

pub fn InkSet.pots(self) -> Pots { pigments(self).map(pigment => Rgb(pigment.code)) }

pub table Paper | label: Str | code: u32 {
  white         | "White"    | 0xfefdfa
  cream         | "Cream"    | 0xfaf3e0
  buff          | "Buff"     | 0xf2e3c0
}
