// The buildings that the neighbors have come to raise, from the easiest to the hardest.
import ./frame { Beam, Frame }
import ./grid { Square, squares_named }

// `par` is the most letters that a frame can use and still win a ribbon. The walls are only for
// show: they're the outline that gets boarded over once the frame stands.
pub table Plan | title: Str       | par: Int | stone_names: Str | roof_names: Str  | wall_names: Str {
  woodshed     | "Woodshed"       | 14       | "D1 H1"          | "D5 H5"          | "D1 D5 H5 H1"
  hen_coop     | "Hen Coop"       | 7        | "C1 I1"          | "F4"             | "C1 F4 I1"
  goat_shed    | "Goat Shed"      | 10       | "D1 H1"          | "D5 H3"          | "D1 D5 H3 H1"
  corn_crib    | "Corn Crib"      | 15       | "E1 G1"          | "D5 F7 H5"       | "E1 D5 F7 H5 G1"
  stable       | "Stable"         | 21       | "C1 I1"          | "C4 F7 I4"       | "C1 C4 F7 I4 I1"
  cart_porch   | "Cart Porch"     | 17       | "B1 E1"          | "B5 E6 I5"       | "B1 B5 E6 I5 E4 E1"
  bank_barn    | "Bank Barn"      | 19       | "B1 F2 J3"       | "B5 F8 J5"       | "B1 B5 F8 J5 J1"
  bridge       | "Covered Bridge" | 18       | "A2 K2"          | "B5 F5 J5"       | "A2 B5 J5 K2"
  great_barn   | "Great Barn"     | 27       | "A1 F1 K1"       | "A4 C7 F8 I7 K4" | "A1 A4 C7 F8 I7 K4 K1"
}

// The letters that the neighbors bring, before any trade.
pub table letters_for(plan: Plan) -> Str {
  :woodshed   => "AAABDEEHILMNOOORRRSSTTW"
  :hen_coop   => "ACDEEFILNOOPRSTU"
  :goat_shed  => "AABCDEEEGHILMNOPRSSTUV"
  :corn_crib  => "AABCDDEEEEGHIILMNOOPRRSSTTUV"
  :stable     => "AAABCDDEEEEFGHIIKLLMNNOOPRRRSSSTTUWY"
  :cart_porch => "AAABCDDDEEEEGHIILLMNNOOPRRSSTTUY"
  :bank_barn  => "AAAABCDDEEEEGHIILLMNNOOPPRRRSSSTTUWY"
  :bridge     => "AAABCDEEEEFGHIIKLLMNNOOPRRSSSTTUWY"
  :great_barn => "AAAAABCCDDEEEEEEFGHIIIKLLLMNNOOOPPRRRRSSSSSTTTUUWY"
}

pub table advice_for(plan: Plan) -> Str {
  :woodshed   => "The neighbors have made a start. Raise it and see what they forgot."
  :hen_coop   => "Two rafters that share a letter make a triangle with the ground."
  :goat_shed  => "Goats lean on everything. A beam can be pegged anywhere along another."
  :corn_crib  => "It's narrow at the foot to shed the rain, so the eaves have to reach out."
  :stable     => "A gable on two posts has five corners, and every one of them swivels."
  :cart_porch => "The wagon parks on the right, so there's no stone under that side."
  :bank_barn  => "It's built into a bank, with each stone higher than the last."
  :bridge     => "No word is long enough. Overlap two by two letters, and they act as one."
  :great_barn => "The whole valley has turned out for this one, and there will be pie."
}

pub fn Plan.stones(self) -> List<Square> { squares_named(@stone_names) }
pub fn Plan.roof_points(self) -> List<Square> { squares_named(@roof_names) }
pub fn Plan.walls(self) -> List<Square> { squares_named(@wall_names) }

pub fn Plan.is_reached_by(self, frame: Frame) -> Bool {
  @roof_points().all(point => frame.covers(point))
}

// The first building starts as an unbraced rectangle, which shows what the game is about.
pub fn Plan.head_start(self) -> List<Beam> {
  if self != :woodshed { return [] }
  ["BOARD D5 D1", "STRAW H5 H1", "BEAMS D5 H5"].filter_map(text => Beam.from_text(text))
}
