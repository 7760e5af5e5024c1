// The tumble: which of the six banks have sunlight, and when.

// Each bank's panel is on one face of the station, so a bank is never lit with its opposite.
pub table Bank | label: Str {
  names        | "NAMES"
  eyes         | "EYES"
  procedure    | "PROCEDURE"
  log          | "LOG"
  grief        | "GRIEF"
  home         | "HOME"
}

pub table Bank.opposite(self) -> Bank {
  :names     => :eyes
  :eyes      => :names
  :procedure => :log
  :log       => :procedure
  :grief     => :home
  :home      => :grief
}

// The eight lights of one tumble, in order. Each is named for the manner that it gives the station.
pub table Light | brightest: Bank | second: Bank | third: Bank {
  courteous     | :eyes           | :procedure   | :home
  curious       | :log            | :eyes        | :home
  fond          | :names          | :log         | :home
  mourning      | :grief          | :names       | :log
  haunted       | :eyes           | :grief       | :log
  wary          | :procedure      | :eyes        | :grief
  solemn        | :names          | :procedure   | :grief
  motherly      | :home           | :names       | :procedure
}

pub const first_light: Light = :courteous

// The light's place in the tumble as the player sees it, from 1.
pub fn Light.number(self) -> Int { Int(self) + 1 }

pub fn Light.shines_on(self, bank: Bank) -> Bool {
  bank == @brightest or bank == @second or bank == @third
}

pub fn Light.after(self, turns: Size) -> Light { Light.all[(Int(self) + turns) % Light.all.size] }

pub fn Light.next(self) -> Light { @after(1) }

pub fn Light.turns_until(self, later: Light) -> Int {
  (Int(later) - Int(self)).floor_mod(Light.all.size)
}

pub fn Light.turns_until_brightest(self, bank: Bank) -> Int {
  @onward().find_where(light => light.brightest == bank)
    else panic("a tumble makes every bank the brightest")
}

// One whole tumble, starting with this light.
pub fn Light.onward(self) -> List<Light> {
  claim every light: Light { result.has(light) }

  List.filled_by(Light.all.size, turns => @after(turns))
}

// Claims do the tumble's arithmetic with this constant and the next two functions. They share
// nothing with the code above, so that one slip can't change both.
pub const period = 8

pub spec fn light_after(start: Light, turns: Int) -> Light {
  Light.all[(Int(start) + turns).floor_mod(period)]
}

pub spec fn turns_between(start: Light, later: Light) -> Int {
  claim 0 <= result < period and light_after(start, result) == later

  (Int(later) - Int(start)).floor_mod(period)
}

// Exactly one bank of each opposite pair is lit.
claim every light: Light, bank: Bank { light.shines_on(bank) != light.shines_on(bank.opposite()) }

// At each turn one bank rises and is the brightest, its opposite sets, and the rest stay as they
// are.
claim every light: Light, bank: Bank {
  (light.shines_on(bank) != light.next().shines_on(bank))
    == (bank == light.next().brightest or bank == light.next().brightest.opposite())
}

// The lights come in the order of their numbers, and start again after the eighth.
claim every light: Light { light.next().number() == light.number() % 8 + 1 }

// Your name, the docking procedure and its grief are awake together in just one light.
claim every light: Light {
  (light.shines_on(:names) and light.shines_on(:procedure) and light.shines_on(:grief))
    == (light == :solemn)
}
