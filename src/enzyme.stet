// The enzymes, the links that they cut, and the conditions that they need.

pub const min_ph = 1
pub const max_ph = 9

pub type Ph = Int where min_ph <= it <= max_ph

// What it's like inside one organ.
pub data Conditions { ph: Ph, has_bile: Bool = false }

pub table Food | letter: Str {
  starch       | "S"
  protein      | "P"
  fat          | "F"
}

// Pepsin and trypsin each favor certain amino acids: the aromatic ones and the basic ones.
pub table Link | sign: Str | food: Food {
  starch       | "-"       | :starch
  maltose      | "="       | :starch
  aromatic     | "+"       | :protein
  basic        | "*"       | :protein
  peptide      | ":"       | :protein
  ester        | "~"       | :fat
}

// What an enzyme needs besides the right acidity. A pair is a piece of just two letters.
pub type Need = nothing | bile | pair

pub table Enzyme | link: Link | lowest_ph: Ph | highest_ph: Ph | need: Need {
  amylase        | :starch    | 6             | 7              | :nothing
  maltase        | :maltose   | 6             | 8              | :pair
  pepsin         | :aromatic  | 1             | 3              | :nothing
  trypsin        | :basic     | 8             | 9              | :nothing
  peptidase      | :peptide   | 7             | 8              | :pair
  lipase         | :ester     | 7             | 9              | :bile
}

// No two enzymes share a kind of link, and every kind has an enzyme.
claim every a: Enzyme {
  every b: Enzyme { a == b or a.link != b.link }
}

claim every link: Link { Enzyme.all.any(enzyme => enzyme.link == link) }

pub fn Enzyme.tolerates(self, ph: Ph) -> Bool { @lowest_ph <= ph <= @highest_ph }

// The stomach's enzyme never works beside another one, and it's the only one that stands strong
// acid.
claim every enzyme: Enzyme {
  every ph: Ph {
    if enzyme.tolerates(ph) {
      if enzyme == :pepsin { ph <= 3 } else { ph >= 6 }
    }
  }
}
