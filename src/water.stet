// Amounts of water, what's in it, and what mixing does.

// These bounds are far beyond any mill's, and keep liters times a level inside an Int.
pub const max_liters = 1_000_000_000
pub const max_level = 2_000_000_000

pub type Liters = Int where 0 <= it <= max_liters

// A color, a salt content or a temperature, in thousandths of its unit.
pub type Level = Int where 0 <= it <= max_level

pub data Quality { color: Level = 0, salt: Level = 0, temp: Level = 0 }

pub fn Quality.is_within(self, limits: Quality) -> Bool {
  @color <= limits.color and @salt <= limits.salt and @temp <= limits.temp
}

pub data Water { liters: Liters = 0, quality: Quality = Quality {} }

// Liters times a level.
pub type Amount = Int where 0 <= it <= max_liters * max_level

// Several waters that were poured together. It keeps exact amounts, so nothing is rounded.
pub data Mixture { liters: Liters = 0, color: Amount = 0, salt: Amount = 0, heat: Amount = 0 }

pub fn Mixture.plus(self, liters: Liters, quality: Quality) -> Mixture {
  require @liters + liters <= max_liters
  claim result.liters == @liters + liters
  claim result.color == @color + liters * quality.color
  claim result.salt == @salt + liters * quality.salt
  claim result.heat == @heat + liters * quality.temp

  Mixture {
    liters: @liters + liters,
    color: @color + liters * quality.color,
    salt: @salt + liters * quality.salt,
    heat: @heat + liters * quality.temp,
  }
}

pub fn Mixture.is_within(self, limits: Quality) -> Bool {
  @color <= @liters * limits.color
    and @salt <= @liters * limits.salt
    and @heat <= @liters * limits.temp
}

// Whether `level` is `amount / liters`, rounded up.
pub spec fn is_rounded_up(level: Int, amount: Int, liters: Int) -> Bool {
  (level - 1) * liters < amount <= level * liters
}

// Levels are rounded up, so that water is never taken to be cleaner or cooler than it is.
pub fn Mixture.quality(self) -> Quality {
  require @liters > 0
  claim is_rounded_up(result.color, @color, @liters)
  claim is_rounded_up(result.salt, @salt, @liters)
  claim is_rounded_up(result.temp, @heat, @liters)

  Quality {
    color: @color.ceil_div(@liters),
    salt: @salt.ceil_div(@liters),
    temp: @heat.ceil_div(@liters),
  }
}

// Whether `mixed` has all the water, color, salt and heat of its two parts, and no more than
// rounding adds.
pub spec fn is_mix_of(mixed: Water, held: Water, liters: Int, added: Quality) -> Bool {
  (was, now) = (held.quality, mixed.quality)
  mixed.liters == held.liters + liters
    and is_rounded_up(now.color, held.liters * was.color + liters * added.color, mixed.liters)
    and is_rounded_up(now.salt, held.liters * was.salt + liters * added.salt, mixed.liters)
    and is_rounded_up(now.temp, held.liters * was.temp + liters * added.temp, mixed.liters)
}

// Returns what a well stirred tank holds after more water is poured into it.
pub fn Water.mixed_with(self, liters: Liters, quality: Quality) -> Water {
  require liters > 0 and @liters + liters <= max_liters
  claim is_mix_of(result, self, liters, quality)

  mixture = Mixture {}.plus(@liters, @quality).plus(liters, quality)
  Water { liters: mixture.liters, quality: mixture.quality() }
}
