// The people on the salt. Everything here is plain to anyone who meets them.
import random { Rng }
import ./chart { Condition, Subject }

pub table Name | label: Str {
  anselm       | "Anselm"
  brida        | "Brida"
  caspar       | "Caspar"
  dunya        | "Dunya"
  emeka        | "Emeka"
  farid        | "Farid"
  greta        | "Greta"
  hanno        | "Hanno"
  jorun        | "Jorun"
  kesi         | "Kesi"
  lazlo        | "Lazlo"
  mirren       | "Mirren"
  nuala        | "Nuala"
  odo          | "Odo"
  quill        | "Quill"
  rosalba      | "Rosalba"
  sefu         | "Sefu"
  ulla         | "Ulla"
  vikram       | "Vikram"
  wren         | "Wren"
  yusra        | "Yusra"
  zeno         | "Zeno"
}

pub table Trade | label: Str {
  salvager      | "salvager"
  plank_seller  | "plank seller"
  ox_drover     | "ox drover"
  racer         | "racer"
  inn_tout      | "inn tout"
  water_seller  | "water seller"
  pilgrim       | "pilgrim"
  midwife       | "midwife"
  tinker        | "tinker"
  fiddler       | "fiddler"
  beekeeper     | "beekeeper"
  stargazer     | "stargazer"
}

// `look` is the number from which a portrait is drawn.
pub data Traveler { key name: Name, trade: Trade, look: Int = 0 }

// Whether someone of this trade gains by having this believed, true or not.
pub table profits(trade: Trade, subject: Subject, condition: Condition) -> Bool {
  :salvager     | :crust | :good => true
  :plank_seller | :crust | :bad  => true
  :ox_drover    | :wind  | :good => true
  :racer        | :wind  | :bad  => true
  :inn_tout     | :well  | :good => true
  :water_seller | :well  | :bad  => true
  _             | _      | _     => false
}

pub fn Trade.has_motive(self) -> Bool {
  Subject.all.any(subject => profits(self, subject, :good) or profits(self, subject, :bad))
}

// One traveler of each trade, and no two with the same name.
pub fn generate(edit rng: Rng) -> List<Traveler> {
  names = rng.sample(Name.all, Trade.all.size)
  List.filled_by(names.size, i => Traveler {
    name: names[i],
    trade: Trade.all[i],
    look: rng.below(3600),
  })
}
